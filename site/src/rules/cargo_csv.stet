// The cargo list as a spreadsheet has it.
import csv
import unicode
import ./container { Code, Container, PortIndex, Tonnes, Weight }
import ./plan { Port }

pub const columns: List<Text> = ["container", "tonnes", "from", "to", "reefer"]

pub data BadLine { line: Int, reason: Text }

pub fn write(ports: [Port], cargo: [Container]) -> Text {
  var writer = csv.Writer.for_people(',', [:words, :general, :words, :words])
  writer.write_row(columns)
  for it in cargo {
    reefer: Text = if it.is_reefer { "yes" } else { "no" }
    writer.write_row([it.code, "{it.weight}", ports[it.from].code, ports[it.to].code, reefer])
  }

  // Without this mark, Excel doesn't read the file as UTF-8.
  "\u{feff}{writer.take_text()}"
}

pub fn parse(ports: [Port], text: Str) -> List<Container> {
  separator = csv.guess_separator(text)
  repaired = csv.repair(text, separator)
  var reader = csv.named_reader(repaired, separator), cargo = List<Container>()
  reader.rename_columns(name => column_name(name))
  while reader.next() {
    line = reader.line
    cells = columns.map(name => {
      cell = reader.get(name) else fail BadLine { line, reason: "there's no column “{name}”" }
      cell_text(cell)
    })

    if cells.any(cell => not cell.is_empty()) { cargo.push(parse_row(ports, cells, line)) }
  }

  cargo
}

pub fn column_name(heading: Str) -> Text { heading.trim().lower_ascii() }

pub fn cell_text(cell: Str) -> Text { csv.unescape_formula(unicode.trim(cell)) }

fn parse_row(ports: [Port], cells: [Text], line: Int) -> Container {
  [number, tonnes, loading, destination, reefer] =
    cells else panic("there's a cell for each column")
  code = Code.of(unicode.upper(number))
    else fail BadLine { line, reason: "the container needs a number of up to 14 characters" }
  weight = weight_on(line, tonnes)
  (from, to) = (find_port(ports, loading, line), find_port(ports, destination, line))
  if from >= to {
    fail BadLine { line, reason: "the destination has to come after the loading port" }
  }

  is_reefer = needs_power(reefer.lower_ascii())
    else fail BadLine { line, reason: "the reefer column has to say yes or no" }

  Container { code, weight, from, to, is_reefer }
}

pub fn weight_on(line: Int, cell: Str) -> Weight {
  parse_weight(cell)
    else fail BadLine { line, reason: "“{cell}” isn't a weight from 0.1 to 99.9 tonnes" }
}

// A spreadsheet's formula can leave many places. These are the most that any weight has room for.
type ExactTonnes = Decimal(16)

// A finer weight is rounded up, so that no stack seems lighter than it is.
fn parse_weight(cell: Str) -> Weight? {
  exact = try ExactTonnes.read(cell.replace(",", "."))
  Weight.of(try Tonnes.from_decimal(exact, :up))
}

fn find_port(ports: [Port], cell: Str, line: Int) -> PortIndex {
  at = ports.find_where(port => port.code == unicode.upper(cell))
    else fail BadLine { line, reason: "no port on the route has the code “{cell}”" }
  PortIndex(at)
}

table needs_power(cell: Str) -> Bool? {
  "yes" or "y" or "true" or "1"       => true
  "no" or "n" or "false" or "0" or "" => false
  else                                => none
}
