test "spaces, hyphens and capitals don't change a container's identity" (start: Text, end: Text) {
  gap = each(
    "",
    " ",
    "-",
    " - ",
    "\t",
    "\u{a0}",
    "\u{200b}",
    "\u{ad}",
    "\u{2011}",
    "\u{2013}",
    "\u{2212}",
  )
  expect identity(start + gap + end) == identity(start + end)
  expect identity(unicode.upper(start) + gap + end.lower_ascii()) == identity(start + end)
}

test "any other difference does" {
  numbers = [
    "KTWU 1042", "KTWU 01042", "KTWU 1024", "KTWU 1O42", "KTWU.1042", "KTWU_1042", "KTWÜ 1042",
  ]
  expect Set.of(numbers.map(number => identity(number))).size == numbers.size
}

expect identity("mærsk-1") == identity("MÆRSK 1")
