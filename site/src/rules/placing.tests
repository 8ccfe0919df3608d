import ./fixtures {
  Booking, cargo_from, dealt_plan, dry, layout, rated_plan, reefer, roomy, roomy_plan,
}
import ./stack { Rating, Stack }

test "a dropped container goes above or below unseen cargo, whichever costs less" {
  slot = Slot { leg: 0, stack: 0, tier: 0 }
  plan = roomy_plan([[dry("Later", 1, 2)]], quay: [dry("Long", 0, 3)])
  expect layout(place(plan, "Long", slot)) == "Long Later"
}

test "a costlier order is used if the cheap one would unplug a reefer" {
  rating = Rating { ..roomy, sockets: 1 }
  plan = rated_plan([[reefer("Later", 1, 2)]], rating, quay: [dry("Long", 0, 3)])
  expect layout(place(plan, "Long", Slot { leg: 0, stack: 0, tier: 0 })) == "Later Long"
}

test "a drop is refused for a leg that isn't on show" {
  rating = Rating { ..roomy, limit: 15.0 }
  plan = rated_plan([[dry("Later", 2, 3)]], rating, quay: [dry("Long", 0, 3)])
  expect place(plan, "Long", Slot { leg: 0, stack: 0, tier: 0 }) fails Breach { leg: 2, .. }
}

test "a container lands in the slot that it was dropped in" (bookings: List<Booking>) {
  plan = dealt_plan(bookings)
  for container in plan.cargo() {
    leg = container.to - 1
    others = send_to_quay(plan, container.code).stacks[1].pile(leg)
    for tier in 0..=others.size {
      placed = place(plan, container.code, Slot { leg, stack: 1, tier }) catch _ { continue }
      expect placed.stacks[1].pile(leg) == others[..tier] + [container] + others[tier..]
    }
  }
}

// Early is never aboard with the others, so nothing shows that it comes after them in the order.
test "a reefer can go in an empty powered slot, though later cargo was stowed first" {
  order = [dry("P", 1, 2), dry("Q", 1, 2), dry("Early", 0, 1)]
  plan = rated_plan([order], Rating { ..roomy, sockets: 2 }, quay: [reefer("R", 0, 2)])
  expect place(plan, "R", Slot { leg: 0, stack: 0, tier: 1 }) succeeds
}

test "cargo that was stowed first isn't loaded beneath a container for no reason" {
  plan = roomy_plan([[dry("Late", 2, 3), dry("Early", 0, 1)]], quay: [dry("Long", 0, 3)])
  expect place(plan, "Long", Slot { leg: 0, stack: 0, tier: 1 }).rehandles_at(2) == 0
}

// Every order that puts these containers in the same piles on every leg.
fn lookalikes(order: [Container]) -> List<List<Container>> {
  var orders: List<List<Container>> = [[]]
  for done, container in order {
    orders = orders
      .flat_map(it => List.filled_by(done + 1, at => inserted(it, at, container)))
      .filter(it => [0, 1, 2, 3].all(leg => aboard(it, leg) == aboard(order[..done + 1], leg)))
  }

  orders
}

fn fewest_lifts_by_trial(stack: Stack, held: Container, slot: Slot) -> Int? {
  var counts = List<Int>()
  for order in lookalikes(stack.order) {
    for at in 0..=order.size {
      tried = Stack(stack.rating, inserted(order, at, held)) catch _ { continue }
      if tried.pile(slot.leg)[slot.tier] == held { counts.push(count_rehandles(tried.order)) }
    }
  }

  counts.min()
}

fn lifts_if_placed(plan: Plan, code: Str, slot: Slot) -> Int? {
  placed = place(plan, code, slot) catch _ { return none }
  placed.rehandles()
}

test "a drop does as well as it could in any bay that looks the same" (bookings: [Booking; 7]) {
  cargo = cargo_from("C", bookings)
  var plan = rated_plan([[]], Rating { limit: 80.0, tiers: 4, sockets: 2 }, quay: cargo)
  for held in cargo {
    for leg in held.from..held.to {
      for tier in 0..=plan.stacks[0].pile(leg).size {
        slot = Slot { leg, stack: 0, tier }
        expect lifts_if_placed(plan, held.code, slot)
          == fewest_lifts_by_trial(plan.stacks[0], held, slot)
      }
    }

    waiting = plan.quay.find(held) else panic("it hasn't been stowed yet")
    plan = plan.stowed_at(waiting, Spot { stack: 0, at: 0 }) catch _ { continue }
  }
}
