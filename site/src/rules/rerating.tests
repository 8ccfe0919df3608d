import ./fixtures { Booking, dealt_plan, dry, layout, reefer, roomy, roomy_plan, under_way }

test "a tighter stack keeps what it can, from the bottom up" {
  plan = roomy_plan([[reefer("R", 0, 3), dry("A", 0, 2), dry("B", 0, 1)], [dry("C", 0, 1)]])
  expect layout(with_ratings(plan, [Rating { ..roomy, limit: 20.0 }, roomy], 5.0).plan)
    == "R A | C | quay: B"
  expect layout(with_ratings(plan, [Rating { ..roomy, sockets: 0 }], 5.0).plan) == "A B | quay: R C"
  expect with_ratings(plan, [roomy, roomy], plan.voyage.tolerance).plan == plan
}

test "no cargo is lost in a refit" (bookings: List<Booking>, first: Rating, second: Rating) {
  plan = dealt_plan(bookings)
  done = with_ratings(plan, [first, second], 0.0)
  expect done.plan.cargo().sorted_by(it => it.code) == plan.cargo().sorted_by(it => it.code)
  expect done.evicted == done.plan.quay.filter(it => not plan.quay.has(it))
}

test "under way, later cargo makes room for a shipped container that's above it" {
  order = [dry("Big", 1, 2, weight: 20.0), dry("Small", 1, 2), dry("Shipped", 0, 2)]
  plan = under_way(roomy_plan([order]), 1)
  expect layout(with_ratings(plan, [Rating { ..roomy, limit: 25.0 }], 20.0).plan)
    == "Small Shipped | quay: Big"
}

test "no limit can change so that the ship broke it as it left a closed call" {
  plan = under_way(roomy_plan([[], [dry("A", 1, 2), reefer("R", 1, 2), dry("Later", 2, 3)]]), 2)
  tight = Rating { limit: 20.0, tiers: 2, sockets: 2 }
  expect with_ratings(plan, [roomy, tight], 20.0) succeeds
  broken = each(
    Rating { ..tight, limit: 19.9 },
    Rating { ..tight, tiers: 1 },
    Rating { ..tight, sockets: 1 },
  )
  expect with_ratings(plan, [roomy, broken], 20.0) fails Settled.limit(1, _, Breach { leg: 1, .. })
}
