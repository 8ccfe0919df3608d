// What a cargo list and a list of weights share: how their cells are read, and why one is refused.
import csv
import unicode
import ./container { Tonnes, Weight }

pub type Unusable =
  | not_text
  | not_csv(line: Size)
  | no_containers
  | no_column(Text)
  | repeated_column(Text)
  | bad_line(line: Size, fault: LineFault)
  | two_weights(number: Text, first_line: Size, second_line: Size)

pub type LineFault =
  | no_column(Text)
  | cell_count
  | bad_number
  | bad_weight(cell: Text)
  | unknown_port(cell: Text)
  | ports_out_of_order
  | bad_reefer

pub fn column_name(heading: Str) -> Text { heading.trim().lower_ascii() }

pub fn cell_text(cell: Str) -> Text { csv.unescape_formula(unicode.trim(cell)) }

pub fn weight_on(line: Size, cell: Str) -> Weight {
  parse_weight(cell) else fail Unusable.bad_line(line, :bad_weight(cell))
}

// A spreadsheet's formula can leave many places. These are the most that any weight has room for.
type ExactTonnes = Decimal(16)

// A finer weight is rounded up, so that no stack seems lighter than it is.
fn parse_weight(cell: Str) -> Weight? {
  exact = try ExactTonnes.read(cell.replace(",", "."))
  Weight.of(try Tonnes.from_decimal(exact, :up))
}
