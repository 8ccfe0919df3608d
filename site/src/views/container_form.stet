// The dialog that adds a container or corrects one.
import unicode
import widgets/toasts
import ../rules/container { Code, Container, PortIndex, Weight }
import ../rules/correcting
import ../rules/manifest
import ../rules/plan
import ../state/document
import ../wording
import ./form_dialog { FormDialog }

// `original` is none for a new container.
pub view ContainerForm(original: Container?, on.close) {
  var code: Text = original?.code else ""
  var weight: Weight? = original?.weight
  var from: PortIndex = original?.from else document.plan.voyage.closed_calls
  var to: PortIndex = original?.to else document.plan.leg_count()
  var is_reefer = original?.is_reefer else false
  var problem: Text? = none

  fn refuse(reason: Str) { @problem = reason }

  fn add(container: Container) {
    document.change(manifest.added(document.plan, [container]) catch flaw {
      return refuse(wording.flaw(document.ports, flaw))
    })

    port = document.ports[container.from].name
    toasts.show("{container.code} is on the quay at {port}.", kind: :success)
    on.close()
  }

  fn correct(was: Container, container: Container) {
    document.apply_refit(correcting.corrected(document.plan, was.code, container) catch error {
      return refuse(match error {
        correcting.MustReopen(found) => wording.must_reopen(document.plan, was, found.call)
        plan.Flaw(found) => wording.flaw(document.ports, found)
      })
    })

    on.close()
  }

  fn save() {
    number = Code.of(tidied(@code, original))
      else return refuse("Give the container a number of up to 14 characters.")
    tonnes = @weight else return refuse("Give the container a weight.")
    if @from >= @to {
      return refuse("The destination has to come after the loading port.")
    }

    container = Container {
      code: number,
      weight: tonnes,
      from: @from,
      to: @to,
      is_reefer: @is_reefer,
    }

    if original is some(was) { correct(was, container) } else { add(container) }
  }

  title: Text = if original is some(it) { "Edit {it.code}" } else { "New container" }

  // The fields hold the ports' positions, so they depend on the route too.
  source =
    (if original is some(it) { document.plan.container(it.code) } else { none }, document.ports)

  <FormDialog
    title={title}
    source={source}
    problem={@problem}
    on.save={save()}
    on.close={on.close()}
  >
    <div class="pair">
      <label>"Number" <input value={edit @code} maxlength="14" autocomplete="off"/></label>
      <label>"Gross weight in tonnes" <input inputmode="decimal" value={edit @weight}/></label>
      <label>"Loading port" <PortSelect port={edit @from}/></label>
      <label>"Destination" <PortSelect port={edit @to}/></label>
    </div>
    <label><input type="checkbox" checked={edit @is_reefer}/>"Refrigerated, needs power"</label>
  </FormDialog>
}

// A plan file may have a pair that differ only in capitals. Each keeps its spelling while the other
// is there, or it couldn't be corrected. So does a shipped container, whose number can't change.
fn tidied(typed: Str, original: Container?) -> Text {
  tidy = unicode.upper(unicode.trim(typed))
  was = original else return tidy
  keeps_spelling = document.plan.container(tidy) is not none or document.plan.is_shipped(was)
  if was.code == typed and keeps_spelling { typed } else { tidy }
}

view PortSelect(edit port: PortIndex) {
  <select value={edit @port}>
    for at, choice in document.ports { <option value="{at}">{choice.name}</option> }
  </select>
}
