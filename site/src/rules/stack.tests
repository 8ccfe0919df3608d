import ./fixtures { codes, dry, reefer, roomy }

test "containers settle when one beneath them has left" {
  stack = Stack(roomy, [dry("A", 0, 1), dry("B", 0, 3), dry("C", 1, 2)])
  expect [-1, 0, 1, 2, 3].map(leg => codes(stack.pile(leg))) == ["", "A B", "B C", "B", ""]
}

test "a stack may reach its weight limit, but not pass it" {
  rating = Rating { ..roomy, limit: 30.0 }
  expect Stack(rating, [dry("A", 0, 3), dry("B", 2, 3, weight: 20.0)]).order.size == 2
  expect Stack(rating, [dry("A", 0, 3), dry("B", 2, 3, weight: 20.1)]) fails Breach {
    leg: 2,
    fault: :too_heavy(_),
  }
}

test "containers that never meet can use the same slot" {
  rating = Rating { limit: 10.0, tiers: 1, sockets: 0 }
  expect Stack(rating, [dry("A", 0, 1), dry("B", 1, 2)]).order.size == 2
  expect Stack(rating, [dry("A", 0, 2), dry("B", 1, 2)]) fails Breach { leg: 1, fault: :too_tall }
}

test "later cargo can't push a reefer above the sockets" {
  rating = Rating { ..roomy, sockets: 1 }
  expect Stack(rating, [reefer("R", 0, 7), dry("A", 6, 7)]).order.size == 2
  expect Stack(rating, [dry("A", 6, 7), reefer("R", 0, 7)]) fails Breach {
    leg: 6,
    fault: :unpowered(_),
  }
}
