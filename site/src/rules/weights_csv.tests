import ./cargo_csv
import ./fixtures { Booking, cargo_from, dry, voyage }

fn read_text(text: Str) -> WeightList {
  parse([dry("A 1", 0, 1), dry("B", 0, 1), dry("-", 0, 1)], text)
}

fn read_lines(lines: [Str]) -> WeightList { read_text("container,tonnes\n{lines.join("\n")}\n") }

fn only_a(weight: Weight, skipped: Size = 0) -> WeightList {
  WeightList { weights: Map.of([weight], it => (Text("A 1"), it)), skipped }
}

test "an export gives each container the weight that it has" (bookings: List<Booking>) {
  cargo = cargo_from(each("C", "=C", "00"), bookings)
  expect parse(cargo, cargo_csv.write(voyage().ports, cargo))
    == WeightList { weights: Map.of(cargo, it => (Text(it.code), it.weight)), skipped: 0 }
}

test "columns, separators and weights are read as in an import, and other columns are ignored" {
  text = each(
    "Seal;Tonnes;Container\nX17;12,41;a-1\n",
    "\u{feff} CONTAINER \ttonnes\r\n a1 \t12.5\r\n\t\r\n\r\n",
    "container,tonnes\rA 1,\"12,5\"\r",
    "seal,seal,,container,tonnes,\nB,,,A1,12.5,\n",
  )
  expect read_text(text) == only_a(12.5)
}

test "a line for another container is skipped, whatever its weight says" {
  other = each("Z,20", "Z,heavy", "Z,", "Z", "Z,12,5", "Z,B", ",480", "A NUMBER THAT IS TOO LONG,1")
  expect read_lines([other, "A 1,5", other, "Z,21"]) == only_a(5.0, skipped: 3)
}

test "a booked container with no usable weight is reported by its line" {
  bad = each("B,heavy", "B,0", "B,100", "B,99.91", "B,-5", "B,", "B", "B,12,5")
  expect read_lines(["A 1,5", "", bad]) fails Unusable.bad_line(4, _)
}

test "a booked container isn't skipped because a stray comma moved its number" {
  expect read_text("tonnes,container\n5,A 1\n12,5,B\n") fails Unusable.bad_line(3, _)
}

test "a container can be listed again only with the same weight, after rounding" {
  expect read_lines(["A 1,10", "a1,9.96"]) == only_a(10.0)
  expect read_lines(["A 1,10", "B,3", "A 1,10", "A1,10.01"]) fails Unusable.two_weights("A1", 2, 5)
}

test "both of a pair that was saved twice take the weight" {
  pair = [dry("M 7", 0, 1), dry("m7", 0, 1)]
  expect parse(pair, "container,tonnes\nM-7,12\n").weights
    == Map.of(pair, it => (Text(it.code), Weight(12.0)))
}

test "each column has to be there once, even in a file with no other lines" {
  expect read_text(each("container,kilos", "container,kilos\nZ,5")) fails Unusable.no_column(
    "tonnes"
  )
  expect read_text(each("", "number,tonnes\nB,5")) fails Unusable.no_column("container")
  expect read_text("container,tonnes,Tonnes\nB,5,6") fails Unusable.repeated_column("tonnes")
  expect read_lines([]) == WeightList { weights: Map(), skipped: 0 }
}
