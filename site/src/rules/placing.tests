import ./fixtures { Booking, dealt_plan, dry, layout, plan_of, reefer, roomy }
import ./stack { Rating }

test "a dropped container goes above or below unseen cargo, whichever costs less" {
  slot = Slot { leg: 0, stack: 0, tier: 0 }
  plan = plan_of([[dry("Later", 1, 2)]], quay: [dry("Long", 0, 3)])
  expect layout(place(plan, "Long", slot)) == "Long Later"
}

test "a costlier order is used if the cheap one would unplug a reefer" {
  rating = Rating { ..roomy, sockets: 1 }
  plan = plan_of([[reefer("Later", 1, 2)]], quay: [dry("Long", 0, 3)], rating: rating)
  expect layout(place(plan, "Long", Slot { leg: 0, stack: 0, tier: 0 })) == "Later Long"
}

test "a drop is refused for a leg that isn't on show" {
  rating = Rating { ..roomy, limit: 15.0 }
  plan = plan_of([[dry("Later", 2, 3)]], quay: [dry("Long", 0, 3)], rating: rating)
  expect place(plan, "Long", Slot { leg: 0, stack: 0, tier: 0 }) fails Breach { leg: 2, .. }
}

test "a container lands in the slot that it was dropped in" (bookings: List<Booking>) {
  plan = dealt_plan(bookings)
  for container in plan.cargo() {
    leg = container.to - 1
    others = send_to_quay(plan, container.code).stacks[1].pile(leg)
    for tier in 0..=others.size {
      placed = place(plan, container.code, Slot { leg, stack: 1, tier }) catch _ { continue }
      expect placed.stacks[1].pile(leg) == others[..tier] + [container] + others[tier..]
    }
  }
}

// Early is never aboard with the others, so nothing shows that it comes after them in the order.
test "a reefer can go in an empty powered slot, though later cargo was stowed first" {
  order = [dry("P", 1, 2), dry("Q", 1, 2), dry("Early", 0, 1)]
  plan = plan_of([order], quay: [reefer("R", 0, 2)], rating: Rating { ..roomy, sockets: 2 })
  expect place(plan, "R", Slot { leg: 0, stack: 0, tier: 1 }) succeeds
}

test "cargo that was stowed first isn't loaded beneath a container for no reason" {
  plan = plan_of([[dry("Late", 2, 3), dry("Early", 0, 1)]], quay: [dry("Long", 0, 3)])
  expect place(plan, "Long", Slot { leg: 0, stack: 0, tier: 1 }).rehandles_at(2) == 0
}
