import ./fixtures { Booking, dealt_plan, dry, layout, plan_of, reefer, roomy }

test "a tighter stack keeps what it can, from the bottom up" {
  plan = plan_of([[reefer("R", 0, 3), dry("A", 0, 2), dry("B", 0, 1)], [dry("C", 0, 1)]])
  expect layout(with_ratings(plan, [Rating { ..roomy, limit: 20.0 }, roomy], 5.0))
    == "R A | C | quay: B"
  expect layout(with_ratings(plan, [Rating { ..roomy, sockets: 0 }], 5.0)) == "A B | quay: R C"
  expect with_ratings(plan, [roomy, roomy], plan.voyage.tolerance) == plan
}

test "no cargo is lost in a refit" (bookings: List<Booking>, first: Rating, second: Rating) {
  plan = dealt_plan(bookings)
  refitted = with_ratings(plan, [first, second], 0.0)
  expect refitted.cargo().sorted_by(it => it.code) == plan.cargo().sorted_by(it => it.code)
}
