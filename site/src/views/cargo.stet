// The list of all the voyage's containers.
import fields
import icons { Icon }
import uploads
import extra/data_table { DataTable, column }
import widgets/toasts
import ../rules/cargo_csv
import ../rules/container { Container, Tonnes }
import ../rules/manifest
import ../state/document
import ../state/transfer
import ../wording
import ./container_form { ContainerForm }

data Row {
  code: Text,
  paint: Int,
  weight: Tonnes,
  from: Text,
  to: Text,
  kind: Text,
  place: Text,
  is_shipped: Bool,
  blocks_at: Text,
}

Row is fields.Fields

type Form = closed | adding | editing(Container)

pub view Cargo() {
  var open_form = Form.closed

  live columns = [
    column("code", "Container"),
    column("weight", "Tonnes"),
    column("from", "From", filter: true),
    column("to", "To", filter: true),
    column("kind", "Type", filter: true),
    column("place", "Place", filter: true),
    column("blocks_at", "Blocks at"),
    data_table.actions_column("Actions", width: 104),
  ]
  live rows = document.plan.cargo().map(container => row_for(container))
  live table = data_table.table(@rows, row => row.code, @columns, default_sort: "code")

  <section class="panel cargo">
    <Spreadsheets/>
    <DataTable table={@table} label="Cargo" empty="There's no cargo yet. Add a container to begin.">
      view buttons() {
        <button class="primary" on.click={@open_form = :adding}>
          <Icon name={icons.plus}/>"Add a container"
        </button>
      }
      view cell(row, field) {
        match field {
          "code" => <b class="painted port-{row.paint}">{row.code}</b>
          "place" => {
            {row.place}
            if row.is_shipped {
              " " <span class="badge"><Icon name={icons.lock}/>"Shipped"</span>
            }
          }
          "actions" => <RowActions code={row.code} on.correct={@open_form = :editing(value)}/>
          else => "{@table.cell_text(row, field)}"
        }
      }
    </DataTable>
    match @open_form {
      :closed => {}
      :adding => <ContainerForm key="new" original={none} on.close={@open_form = :closed}/>
      :editing(container) => <ContainerForm
        key={container.code}
        original={container}
        on.close={@open_form = :closed}
      />
    }
  </section>
}

view Spreadsheets() {
  <header>
    <hgroup>
      <h2>"Cargo list"</h2>
      <p>
        "A CSV file needs the columns “{cargo_csv.columns.join(", ")}”, with ports by their codes."
        " To update weights, it needs only the first two."
      </p>
    </hgroup>
    <div class="import">
      <CsvButton on.file={transfer.import_cargo(value)}>
        <Icon name={icons.upload}/>"Import CSV"
      </CsvButton>
    </div>
    <div class="weights">
      <CsvButton on.file={transfer.update_weights(value)}>
        <Icon name={icons.weight}/>"Update weights"
      </CsvButton>
    </div>
    <button on.click={transfer.export_cargo()}><Icon name={icons.download}/>"Export CSV"</button>
  </header>
}

view CsvButton(children: view(), on.file: File) {
  <uploads.FileButton
    accept=".csv,text/csv"
    multiple={false}
    on.files={for file in value { on.file(file) }}
  >
    children()
  </uploads.FileButton>
}

view RowActions(code: Str, on.correct: Container) {
  fn remove() {
    rest = manifest.removed(document.plan, code) catch refused {
      reason = wording.shipped(document.ports, refused.container)
      return toasts.show("Not removed. {reason}", kind: :error)
    }

    document.change(rest)
    toasts.show("Removed {code}. Undo brings it back.")
  }

  <div class="row-buttons">
    <button
      class="ghost icon small"
      aria-label="Edit {code}"
      on.click={on.correct(document.plan.container(code) else return)}
    >
      <Icon name={icons.pencil}/>
    </button>
    <button class="ghost icon small" aria-label="Remove {code}" on.click={remove()}>
      <Icon name={icons.trash_2}/>
    </button>
  </div>
}

fn row_for(container: Container) -> Row {
  blocks_at = document.marks.get(container.code)?.blocks_at else []
  Row {
    code: container.code,
    paint: container.to,
    weight: container.weight,
    from: document.ports[container.from].name,
    to: document.ports[container.to].name,
    kind: if container.is_reefer { "Refrigerated" } else { "Dry" },
    place: if document.plan.spot_of(container.code) is some(spot) {
      "Stack {spot.stack + 1}"
    } else {
      "Quay"
    },
    is_shipped: document.plan.is_shipped(container),
    blocks_at: blocks_at.map(port => document.ports[port].name).join(", "),
  }
}
