import ./fixtures { Booking, dealt_plan, dry, layout, rated_plan, reefer, roomy, roomy_plan }
import ./stack { Rating }

test "the furthest bound goes at the bottom" {
  plan = roomy_plan([[]], quay: [dry("Near", 0, 1), dry("Far", 0, 4), dry("Middle", 0, 2)])
  expect layout(stow_all(plan)) == "Far Middle Near"
}

test "the weight is spread over both sides" {
  quay = [dry("A", 0, 1), dry("B", 0, 1), dry("Heavy", 0, 1, weight: 20.0)]
  expect layout(stow_all(roomy_plan([[], []], quay: quay))) == "Heavy | A B"
}

test "a reefer gets the only socket, and a second one stays on the quay" {
  quay = [dry("A", 0, 1), reefer("R", 0, 2), reefer("S", 1, 2)]
  plan = rated_plan([[]], Rating { ..roomy, sockets: 1 }, quay: quay)
  expect layout(stow_all(plan)) == "R A | quay: S"
}

test "what was already stowed keeps its stack and its order" (bookings: List<Booking>) {
  plan = dealt_plan(bookings)
  for at, stack in stow_all(plan).stacks {
    expect stack.order.filter(it => not plan.quay.has(it)) == plan.stacks[at].order
  }
}

test "what's left on the quay fits nowhere, as the page says" (bookings: List<Booking>) {
  plan = stow_all(dealt_plan(bookings))
  var places = 0
  for waiting in 0..plan.quay.size {
    for stack, candidate in plan.stacks {
      for at in 0..=candidate.order.size {
        _ = plan.stowed_at(waiting, Spot { stack, at }) catch _ { continue }
        places += 1
      }
    }
  }

  expect places == 0
}
