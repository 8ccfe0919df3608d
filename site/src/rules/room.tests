import random
import ./container { PortIndex }
import ./correcting { MustReopen, corrected }
import ./fixtures {
  dry, layout, left_hamburg, rated_plan, reefer, route_rows, under_way, unpowered,
}
import ./manifest
import ./plan { Plan, Spot }
import ./rerating { with_ratings }
import ./rerouting { with_route }
import ./stack { inserted }

const one_socket = Rating { ..unpowered, sockets: 1 }

test "later cargo goes on top of a container that stays aboard longer, whichever was stowed first" {
  (a, c) = (dry("A", 0, 1), dry("C", 1, 2))
  expect layout(corrected(left_hamburg(each([a, c], [c, a])), "A", dry("A", 0, 3)).plan) == "A C"
}

test "a later reefer goes beneath it instead, and not to the quay" {
  (a, r) = (dry("A", 0, 1), reefer("R", 1, 2))
  plan = left_hamburg(each([a, r], [r, a]), rating: one_socket)
  expect layout(corrected(plan, "A", dry("A", 0, 3)).plan) == "R A"
}

test "a reefer isn't moved beneath a container that it was stowed on" {
  plan =
    left_hamburg([dry("A", 0, 2), reefer("R", 1, 2)], rating: Rating { ..unpowered, sockets: 2 })
  expect layout(with_ratings(plan, [one_socket], 30.0).plan) == "A | quay: R"
}

test "later cargo with a new destination stays if it can go above a reefer, but only under way" {
  plan = left_hamburg([dry("B", 1, 2), reefer("R", 2, 3)], rating: one_socket)
  expect layout(corrected(plan, "B", dry("B", 1, 3)).plan) == "R B"
  expect layout(corrected(under_way(plan, 0), "B", dry("B", 1, 3)).plan) == "R | quay: B"
}

// One crowded stack, whose order is as likely to hide one ranking as another.
fn crowded(edit dice: random.Rng) -> Plan {
  var plan = rated_plan([[]], Rating { limit: 60.0, tiers: 4, sockets: 1 + dice.below(2) })
  for number in 0..6 {
    from = dice.below(4)
    to = min(from + 1 + dice.below(2), 4)
    box = dry(
      "C{number}",
      PortIndex(from),
      PortIndex(to),
      weight: if number == 0 { 30.0 } else { 15.0 },
    )
    waiting = manifest.added(plan, [Container { ..box, is_reefer: dice.below(3) == 0 }])
    spot = Spot { stack: 0, at: dice.below(plan.stacks[0].order.size + 1) }
    plan = waiting.stowed_at(0, spot) catch _ { continue }
  }

  under_way(plan, 1 + dice.below(2))
}

// Every new destination and order of calls that's accepted, and some tighter limits.
fn changes_to(plan: Plan) -> List<Plan> {
  var changed = List<Plan>()
  for it in plan.cargo() {
    for to in it.from + 1..5 {
      done = corrected(plan, it.code, Container { ..it, to }) catch MustReopen(_) { continue }
      changed.push(done.plan)
    }
  }

  for (a, b) in [(1, 2), (1, 3), (2, 3), (2, 4), (3, 4)] {
    var rows = route_rows(plan)
    rows.swap(a, b)
    changed.push(with_route(plan, "", rows).plan catch _ { continue })
  }

  now = plan.stacks[0].rating
  for rating in [
    Rating { ..now, limit: 30.0 },
    Rating { ..now, tiers: 2 },
    Rating { ..now, sockets: 1 },
  ] {
    changed.push(with_ratings(plan, [rating], plan.voyage.tolerance).plan catch _ { continue })
  }

  changed
}

// Whether `low` was seen beneath `high` on some leg.
fn was_beneath(stack: Stack, low: Container, high: Container) -> Bool {
  [0, 1, 2, 3].any(leg => {
    codes = stack.pile(leg).map(it => it.code)
    codes.find(low.code) is some(at) and codes[at..].has(high.code)
  })
}

fn turns_none_over(order: [Container], before: Stack) -> Bool {
  for at, high in order {
    if order[..at].any(low => low.meets(high) and was_beneath(before, high, low)) { return false }
  }

  true
}

// This tries every order of them.
fn could_all_stay(cargo: [Container], rating: Rating, before: Stack) -> Bool {
  var orders: List<List<Container>> = [[]]
  for done, container in cargo {
    orders = orders
      .flat_map(it => List.filled_by(done + 1, at => inserted(it, at, container)))
      .filter(it => turns_none_over(it, before))
  }

  for order in orders {
    _ = Stack(rating, order) catch _ { continue }
    return true
  }

  false
}

test "none goes that could have stayed in any order, and the rest keep their places" (seed: u64) {
  set_time_limit(120s)
  var dice = random.new(seed)
  plan = crowded(edit dice)
  for after in changes_to(plan) {
    stack = after.stacks[0]
    expect after.cargo().size == plan.cargo().size and turns_none_over(stack.order, plan.stacks[0])
    for gone in after.quay {
      expect not could_all_stay(stack.order + [gone], stack.rating, plan.stacks[0])
    }
  }
}
