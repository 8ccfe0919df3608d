import ./fixtures { dry, roomy_plan }

test "each leg has its own balance, and the middle stack isn't in it" {
  plan = roomy_plan([
    [dry("A", 0, 1, weight: 30.0)],
    [dry("B", 0, 4, weight: 25.0)],
    [dry("C", 0, 3), dry("D", 1, 2, weight: 10.5)],
  ])

  legs = balances(plan)
  expect legs.map(leg => "{leg.difference()} {leg.heavy_side().name}")
    == ["20.0 port", "20.5 starboard", "10.0 starboard", "0.0 center"]
  expect legs.map(leg => leg.is_within_tolerance()) == [true, false, true, true]
  expect legs[1].excess() == 0.5
}

test "an even number of stacks is split in half" {
  expect balance_of([1.0, 2.0, 4.0, 8.0], 0.0)
    == Balance { port: 3.0, starboard: 12.0, tolerance: 0.0 }
}
