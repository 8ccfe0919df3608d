// The crane sequence for each call, which prints one call to a sheet.
import fields
import icons { Icon }
import extra/data_table { column }
import ../rules/balance { Balance, balance_on }
import ../rules/container { PortIndex, Tonnes }
import ../rules/crane { Kind, Lift }
import ../rules/crane_sheet { CraneSheet }
import ../rules/plan { max_stacks }
import ../rules/stack { max_tiers }
import ../state/document
import ../wording

data Row {
  number: Int,
  kind: Kind,
  code: Text,
  stack: Int,
  tier: Int,
  weight: Tonnes,
  to: Text,
  difference: Text,
  is_over: Bool,
  note: Text,
}

Row is fields.Fields

pub view Sheets() {
  var only: Text = ""

  // The chosen port may have gone from the route, by an undo.
  live is_all = not document.ports.any(port => port.code == @only)

  <div class="sheets">
    <div class="toolbar">
      <select
        aria-label="Calls to print"
        value={if @is_all { "" } else { @only }}
        on.change={@only = value}
      >
        <option value="">"Every call"</option>
        for port in document.ports { <option value={port.code}>{port.name}</option> }
      </select>
      <button class="primary" on.click={Window.print()}><Icon name={icons.printer}/>"Print"</button>
    </div>
    for at, port in document.ports {
      if @is_all or port.code == @only { <Sheet port={PortIndex(at)}/> }
    }
  </div>
}

view Sheet(port: PortIndex) {
  live sheet = document.sheets[port]
  live lifts = @sheet.lifts
  live waiting = document.plan.waiting_at(port).map(container => "{container.code}")

  <section class="panel sheet" id="sheet-{port + 1}">
    <header>
      <span class="buoy port-{port}">{document.port_code(port)}</span>
      <h2>"Crane sequence at {document.ports[port].name}"</h2>
      <span class="muted">
        "{document.plan.voyage.name} · call {port + 1} of {document.ports.size}"
      </span>
    </header>
    if @sheet.lift_to_warn_of() is some(at) {
      <p class="overbalance">
        <Icon name={icons.triangle_alert}/>{wording.overbalance(@sheet.balances[at], at)}
      </p>
    }
    if document.plan.is_closed(port) {
      <p class="sailed">
        <Icon name={icons.lock}/>"The ship has sailed from {document.ports[port].name}."
      </p>
    }
    <p class="workload">"{@lifts.size.with_noun("lift", "lifts")}: {wording.workload(@lifts)}."</p>
    if not @waiting.is_empty() {
      <p class="alert warning">"Not stowed yet, so not in this sequence: {@waiting.join(", ")}."</p>
    }
    <LiftTable sheet={@sheet} label="Lifts at {document.ports[port].name}"/>
    <small class="muted">"Stacks are counted from the port side, and tiers from the bottom."</small>
    if port < document.plan.leg_count() {
      sailing = balance_on(document.plan, port)
      <p class="sailing" class.danger={not sailing.is_within_tolerance()}>
        "On sailing: {wording.balance(sailing)}."
      </p>
    }
  </section>
}

// The lifts are only possible in this order, so no column sorts.
view LiftTable(sheet: CraneSheet, label: Str) {
  live columns = [
    column("number", "Lift", sortable: false),
    column("kind", "Move", sortable: false),
    column("code", "Container", sortable: false),
    column("stack", "Stack", sortable: false),
    column("tier", "Tier", sortable: false),
    column("weight", "Tonnes", sortable: false),
    column("to", "For", sortable: false),
    column("difference", "Difference after", sortable: false),
    column("note", "Note", sortable: false, cell_class: "wrap"),
  ]
  live rows =
    List.filled_by(sheet.lifts.size, at => row_for(at, sheet.lifts[at], sheet.balances[at]))
  live table = data_table.table(@rows, row => "{row.number}", @columns, query: data_table.Query {
    page_size: 2 * max_stacks * max_tiers,
  })

  <data_table.Table
    table={@table}
    label={label}
    empty="The crane has nothing to do here."
    cards={false}
  >
    view cell(row, field) {
      match field {
        "kind" => <span class.hazard={row.kind is :lift_off | :put_back}>{row.kind.label}</span>
        "code" => <b>{row.code}</b>
        "difference" => {
          {row.difference}
          if row.is_over { " " <strong class="over">"OVER"</strong> }
        }
        else => "{@table.cell_text(row, field)}"
      }
    }
  </data_table.Table>
}

fn row_for(at: Size, lift: Lift, after: Balance) -> Row {
  Row {
    number: at + 1,
    kind: lift.kind,
    code: lift.container.code,
    stack: lift.stack + 1,
    tier: lift.tier + 1,
    weight: lift.container.weight,
    to: document.port_code(lift.container.to),
    difference: wording.difference_and_side(after),
    is_over: not after.is_within_tolerance(),
    note: note(lift.kind, lift.container.is_reefer),
  }
}

table note(kind: Kind, is_reefer: Bool) -> Str {
  :lift_off  | true  => "Unplug, keep by the crane"
  :lift_off  | false => "Keep by the crane"
  :discharge | true  => "Unplug"
  _          | true  => "Plug in"
  _          | false => ""
}
