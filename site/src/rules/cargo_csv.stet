// The cargo list as a spreadsheet has it.
import csv
import unicode
import ./container { Code, Container, PortIndex }
import ./csv_file { Unusable, cell_text, column_name, weight_on }
import ./plan { Port }

pub const columns: List<Text> = ["container", "tonnes", "from", "to", "reefer"]

pub fn write(ports: [Port], cargo: [Container]) -> Text {
  var writer = csv.Writer.for_people(',', [:words, :general, :words, :words])
  writer.write_row(columns)
  for it in cargo {
    reefer: Text = if it.is_reefer { "yes" } else { "no" }
    writer.write_row([it.code, "{it.weight}", ports[it.from].code, ports[it.to].code, reefer])
  }

  // Without this mark, Excel doesn't read the file as UTF-8.
  "\u{feff}{writer.take_text()}"
}

pub fn parse(ports: [Port], text: Str) -> List<Container> {
  parse_rows(ports, text) catch csv.ParseError(bad) { fail Unusable.not_csv(bad.line) }
}

fn parse_rows(ports: [Port], text: Str) -> List<Container> {
  separator = csv.guess_separator(text)
  repaired = csv.repair(text, separator)
  var reader = csv.named_reader(repaired, separator), cargo = List<Container>()
  reader.rename_columns(name => column_name(name))
  while reader.next() {
    line = reader.line
    cells = columns.map(name => {
      cell = reader.get(name) else fail Unusable.bad_line(line, :no_column(name))
      cell_text(cell)
    })

    if cells.any(cell => not cell.is_empty()) { cargo.push(parse_row(ports, cells, line)) }
  }

  cargo
}

fn parse_row(ports: [Port], cells: [Text], line: Size) -> Container {
  [number, tonnes, loading, destination, reefer] =
    cells else panic("there's a cell for each column")
  code = Code.of(unicode.upper(number)) else fail Unusable.bad_line(line, :bad_number)
  weight = weight_on(line, tonnes)
  (from, to) = (find_port(ports, loading, line), find_port(ports, destination, line))
  if from >= to { fail Unusable.bad_line(line, :ports_out_of_order) }

  is_reefer = needs_power(reefer.lower_ascii()) else fail Unusable.bad_line(line, :bad_reefer)

  Container { code, weight, from, to, is_reefer }
}

fn find_port(ports: [Port], cell: Str, line: Size) -> PortIndex {
  at = ports.find_where(port => port.code == unicode.upper(cell))
    else fail Unusable.bad_line(line, :unknown_port(cell))
  PortIndex(at)
}

table needs_power(cell: Str) -> Bool? {
  "yes" or "y" or "true" or "1"       => true
  "no" or "n" or "false" or "0" or "" => false
  else                                => none
}
