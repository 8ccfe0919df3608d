// The dialog that names the voyage and puts its ports in order.
import icons { Icon }
import unicode
import extra/sortable
import ../rules/container { max_ports }
import ../rules/plan { Port, PortCode }
import ../rules/rerouting { RouteRow }
import ../state/document
import ../state/holding
import ../wording
import ./form_dialog { FormDialog }

data Entry { key id: Int, code: Text = "", name: Text = "", was: Text? = none }

fn Entry.row(self) -> RouteRow? {
  name = unicode.trim(@name)
  if name.is_empty() { return none }
  RouteRow {
    port: Port { code: try PortCode.of(unicode.upper(unicode.trim(@code))), name },
    was: @was,
  }
}

fn Entry.label(self) -> Text {
  if @name.is_blank() { "the new port" } else { @name }
}

fn entries_for(ports: [Port]) -> List<Entry> {
  List.filled_by(ports.size, id => Entry {
    id,
    code: ports[id].code,
    name: ports[id].name,
    was: ports[id].code,
  })
}

pub view RouteForm(on.close) {
  var name = document.plan.voyage.name
  var entries = entries_for(document.ports)
  var next_id = max_ports
  var problem: Text? = none

  live lists: List<List<Entry>> = [@entries]
  live board =
    sortable.board(@lists, entry => entry.id, entry => entry.label(), on.move: move_port(value))
  live last_click = holding.click_watch(@board)

  fn move_port(move: sortable.Move<Int>) { move.apply(edit @entries, entry => entry.id) }

  fn refuse(reason: Str) { @problem = reason }

  fn add_port() {
    @entries.push(Entry { id: @next_id })
    Window.focus("port-name-{@next_id}")
    @next_id += 1
  }

  fn save() {
    // The browser clicks Save for a key that submits the form, too.
    if @last_click.held is some(move) { move_port(move) }
    rows = @entries.filter_map(entry => entry.row())
    if rows.size < @entries.size {
      return refuse("Give every port a name, and a code of up to 5 letters.")
    }

    rerouted = rerouting.with_route(document.plan, unicode.trim(@name), rows) catch error {
      return refuse(match error {
        rerouting.Displaced(found) => wording.displaced(document.ports[found.call])
        rerouting.Stranded(found) => wording.stranded(document.ports, found.container)
        rerouting.Ambiguous(found) => wording.ambiguous(found.code)
        plan.Flaw(found) => wording.flaw(document.ports, found)
      })
    }

    document.apply_refit(rerouted)
    on.close()
  }

  source = (document.plan.voyage.name, document.ports)

  <FormDialog
    title="Route"
    source={source}
    problem={@problem}
    on.save={save()}
    on.close={on.close()}
  >
    <label>"Ship and bay" <input value={edit @name}/></label>
    <p class="muted">
      "The ports in the order of their calls, each with the code that cards show."
      if document.ports[..document.plan.voyage.closed_calls].last() is some(port) {
        " The ship has sailed from {port.name}, so only the calls after it can move."
      }
    </p>
    <sortable.Column board={@board} index={0} label="Ports of call" by_handle_only>
      view row(entry) {
        at = @entries.find_where(other => other.id == entry.id) else return
        <PortFields
          number={at + 1}
          entry={edit @entries[at]}
          is_needed={@entries.size <= 2}
          on.remove={_ = @entries.remove(at)}
        />
      }
    </sortable.Column>
    <div class="row">
      <button
        type="button"
        class="small"
        disabled={@entries.size == max_ports}
        on.click={add_port()}
      >
        <Icon name={icons.plus}/>"Add a port"
      </button>
    </div>
  </FormDialog>
}

view PortFields(number: Int, edit entry: Entry, is_needed: Bool, on.remove) {
  <div class="port-fields">
    <input
      aria-label="Name of port {number}"
      placeholder="Name"
      id="port-name-{@entry.id}"
      value={edit @entry.name}
    />
    <input
      aria-label="Code of port {number}"
      placeholder="Code"
      maxlength="5"
      value={edit @entry.code}
    />
    <button
      type="button"
      class="ghost icon"
      aria-label="Remove port {number}"
      disabled={is_needed}
      on.click={on.remove()}
    >
      <Icon name={icons.trash_2}/>
    </button>
  </div>
}
