// The terminal's list of weights, which is for the whole ship.
import csv
import ./container { Container, Weight, identity }
import ./csv_file { Unusable, cell_text, column_name, weight_on }
import ./reweighing { Weights }

// `skipped` counts the lines for containers that aren't in the cargo.
pub data WeightList { weights: Weights, skipped: Size }

pub fn parse(cargo: [Container], text: Str) -> WeightList {
  parse_rows(cargo, text) catch csv.ParseError(bad) { fail Unusable.not_csv(bad.line) }
}

// Unlike an import, it finds its own columns, so that neither the other columns' names nor the
// shape of another bay's line can have the file refused.
fn parse_rows(cargo: [Container], text: Str) -> WeightList {
  separator = csv.guess_separator(text)
  repaired = csv.repair(text, separator)
  var reader = csv.reader(repaired, separator)
  names: List<Text> = if reader.next() { reader.row.map(it => column_name(it)) } else { [] }
  (number_at, tonnes_at) = (find_column(names, "container"), find_column(names, "tonnes"))

  booked = Set.of(cargo.map(container => identity(container.code)))
  var listed = Map<Text, Weight>(), first_lines = Map<Text, Size>(), skipped: Size = 0
  while reader.next() {
    (line, cells) = (reader.line, reader.row.map(cell => cell_text(cell)))
    if cells.all(cell => cell.is_empty()) { continue }

    // With a cell too many or too few, the number could be in any of them.
    is_ragged = cells.size != names.size
    numbers = if is_ragged { cells[..] } else { cells[number_at..number_at + 1] }
    if not numbers.any(cell => is_booked(cell, booked)) {
      skipped += 1
      continue
    }

    if is_ragged { fail Unusable.bad_line(line, :cell_count) }

    (number, weight) = (identity(cells[number_at]), weight_on(line, cells[tonnes_at]))
    first_line = first_lines.get_or_insert(number, line)
    if listed.get_or_insert(number, weight) != weight {
      fail Unusable.two_weights(cells[number_at], first_line, line)
    }
  }

  var weights = Map<Text, Weight>()
  for container in cargo {
    if listed.get(identity(container.code)) is some(weight) { weights[container.code] = weight }
  }

  WeightList { weights, skipped }
}

fn find_column(names: [Text], name: Str) -> Size {
  if names.count(it => it == name) > 1 { fail Unusable.repeated_column(name) }
  names.find_where(it => it == name) else fail Unusable.no_column(name)
}

// A container whose number is all hyphens has the identity of an empty cell.
fn is_booked(cell: Str, booked: Set<Text>) -> Bool {
  not cell.is_empty() and booked.has(identity(cell))
}
