import random
import ./fixtures {
  Booking, WholeTonnes, cargo_from, dry, roomy, short_voyage, voyage, well_filled,
}
import ./plan { Voyage }
import ./sample { sample_plan }

fn greatest(sheet: CraneSheet) -> Tonnes {
  sheet.balances.map(it => it.difference()).max() else 0.0
}

test "the sample goes no further out during a call than it has to sail" {
  sheets = List.filled_by(5, port => sheet_for(sample_plan(), port))
  expect greatest(sheets[0]) <= 30.0 and greatest(sheets[4]) <= 30.0
  expect greatest(sheets[1]) == 44.5 and greatest(sheets[2]) == 39.0
  expect lopsided_calls(sheets) == [1, 2]
  expect sheets.sum(sheet => sheet.lifts.count(lift => lift.kind == :lift_off)) == 9
}

// The difference once each stack has had the given number of its own lifts.
fn difference_at(weights: [List<Tonnes>], done: [Int]) -> Tonnes {
  var to_starboard: Tonnes = 0.0
  for stack, count in done {
    mirror = done.size - 1 - stack
    if stack > mirror { to_starboard += weights[stack][count] }
    if stack < mirror { to_starboard -= weights[stack][count] }
  }

  to_starboard.abs()
}

// Follows every order of the lifts at once, and keeps the best way to each state of the bay.
fn least_possible(plan: Plan, port: PortIndex, lifts: [Lift]) -> Tonnes {
  var weights = plan.stacks.map(stack => List.filled(1, total_weight(stack.pile(port - 1))))
  for lift in lifts {
    edit history = weights[lift.stack]
    (before, weight) = (history[history.size - 1], lift.container.weight)
    history.push(if lift.kind.is_off { before - weight } else { before + weight })
  }

  var best = Map<List<Int>, Tonnes>()
  best[List.filled(weights.size, 0)] = 0.0
  for _ in lifts {
    var next = Map<List<Int>, Tonnes>()
    for done, so_far in best {
      for stack in 0..done.size {
        var further = copy done
        further[stack] += 1
        if further[stack] == weights[stack].size { continue }
        reached = max(so_far, difference_at(weights, further))
        next[further] = min(reached, next.get(further) else reached)
      }
    }

    best = next
  }

  best.values()[0]
}

fn expect_best_order(plan: Plan, port: PortIndex) {
  sheet = sheet_for(plan, port)
  allowed = plan.voyage.tolerance
  expect max(greatest(sheet), allowed) == max(least_possible(plan, port, sheet.lifts), allowed)

  by_tiers =
    sheet.lifts.sorted_by(it => (if it.kind.is_off { -1 - it.tier } else { it.tier }, it.stack))
  if greatest(with_balances(plan, port, by_tiers)) <= allowed { expect sheet.lifts == by_tiers }
}

type FewStacks = Int where 1 <= it <= 5

test "a call keeps as level as any order of its lifts could" (
  bay: [[Booking; 3]; 5],
  width: FewStacks,
  allowed: WholeTonnes,
) {
  stacks = List.filled_by(width, at => Stack(roomy, cargo_from("S{at} ", bay[at])))
  plan = Plan(Voyage { ..voyage(), tolerance: Tonnes.units((allowed - 1) * 10) }, stacks, [])
  for port in 0..5 { expect_best_order(plan, port) }
}

test "so does a call of 20 lifts in ten stacks, which has the most orders" {
  set_time_limit(120s)
  seed = each(1..=4)
  var rng = random.new(seed)
  stacks = List.filled_by(10, at => Stack(roomy, [
    dry("Off {at}", 0, 1, weight: Tonnes.units(240 + rng.below(60))),
    dry("On {at}", 1, 2, weight: Tonnes.units(240 + rng.below(60))),
  ]))
  expect_best_order(Plan(short_voyage(tolerance: 5.0), stacks, []), 1)
}

test "on twelve well-filled bays, a call only goes over if it has to, and no further" {
  set_time_limit(120s)
  plan = well_filled(each(1..=12), 8, 6, 6)
  for port in 0..6 {
    if greatest(sheet_for(plan, port)) > 30.0 { expect_best_order(plan, port) }
  }
}
