import ./fixtures { Booking, cargo_from, dry, voyage }

test "a list reads back as it was written" (bookings: List<Booking>) {
  cargo = cargo_from(each("C", "=C"), bookings)
  expect parse(voyage().ports, write(voyage().ports, cargo)) == cargo
}

test "a European spreadsheet is read, and its weights are rounded up" {
  text = "To;From;Container;Tonnes;Reefer\nccc;aaa; x 1 ;12,41;\n;;;;\n"
  expect parse(voyage().ports, text) == [dry("X 1", 0, 2, weight: 12.5)]
}

test "a bad row is reported by its line" {
  row = each(
    ",5,AAA,BBB,no",
    "B,24000,AAA,BBB,no",
    "B,5,ZZZ,BBB,no",
    "B,5,BBB,BBB,no",
    "B,5,AAA,BBB,cold",
  )
  text = "container,tonnes,from,to,reefer\nA,5,AAA,BBB,no\n{row}\n"
  expect parse(voyage().ports, text) fails Unusable.bad_line(3, _)
}

test "the reefer column can say yes or no in several ways, and an empty cell means dry" {
  cells = ["Yes", "y", "TRUE", "1", "no", "N", "false", "0", ""]
  text = "container|tonnes|from|to|reefer|seal\n" + cells.map(it => "A|5|AAA|BBB|{it}|X").join("\n")
  expect parse(voyage().ports, text).map(it => it.is_reefer)
    == [true, true, true, true, false, false, false, false, false]
}

test "a list isn't CSV if it repeats a name, or a line has a stray quote or the wrong cells" {
  heading = "container,tonnes,from,to,reefer,height"
  expect parse(voyage().ports, "{heading},Height\nA,5,AAA,BBB,no,8,8") fails Unusable.not_csv(1)
  row = each("A,5,AAA,BBB,no,9'6\"", "A,5,AAA,BBB,no", "A,5,5,AAA,BBB,no,8")
  expect parse(voyage().ports, "{heading}\n{row}") fails Unusable.not_csv(2)
}

test "a list with no reefer column isn't taken to be all dry" {
  expect parse(voyage().ports, "container,tonnes,from,to\nA,5,AAA,BBB\n") fails Unusable.bad_line(
    2,
    :no_column("reefer"),
  )
}

test "an export keeps a spreadsheet from changing a number or a letter" {
  cargo = [dry("0012345", 0, 1), dry("400638133393", 0, 1), dry("MÆRSK 1", 0, 1)]
  text = write(voyage().ports, cargo)
  expect text.starts_with("\u{feff}")
  expect csv.rows(text, ',').map(row => row[0])
    == ["container", "'0012345", "'400638133393", "MÆRSK 1"]
  expect parse(voyage().ports, text) == cargo
}

test "a list whose lines end as an old Mac's do is read" {
  text = "container,tonnes,from,to,reefer\rA,10,AAA,BBB,no\r"
  expect parse(voyage().ports, text) == [dry("A", 0, 1)]
}
