// Finds places for the containers on the quay, without moving any that are already stowed.
import ./balance { Balance, balances, side_of }
import ./blocking { count_rehandles }
import ./container { Container }
import ./plan { Plan, Spot, is_rearrangement }
import ./search { has_room }
import ./stack { inserted }

// What was stowed keeps its stack and its order.
spec fn only_adds(after: Plan, before: Plan, added: [Container]) -> Bool {
  after.stacks.size == before.stacks.size and every at, stack in before.stacks {
    after.stacks[at].order.filter(it => not added.has(it))
      == stack.order.filter(it => not added.has(it))
  }
}

// Reefers go first, since they have the fewest places to choose from. The rest go in the order that
// they'd be stacked: the earliest aboard, the furthest bound and the heaviest at the bottom.
pub fn stow_all(plan: Plan) -> Plan {
  claim is_rearrangement(result, plan)
  claim only_adds(result, plan, plan.quay)

  stow_in_turn(
    plan,
    plan.quay.sorted_by(it => (not it.is_reefer, it.from, -it.to, -it.weight.units)),
  )
}

// One that fits nowhere stays on the quay.
pub fn stow_in_turn(plan: Plan, queue: [Container]) -> Plan {
  claim is_rearrangement(result, plan)
  claim only_adds(result, plan, plan.quay)

  var stowed = copy plan
  for container in queue {
    invariant only_adds(stowed, plan, plan.quay) and stowed.quay.all(it => plan.quay.has(it))

    if stow_one(stowed, container) is some(next) { stowed = next }
  }

  stowed
}

fn stow_one(plan: Plan, container: Container) -> Plan? {
  claim if result is some(next) { is_rearrangement(next, plan) }

  waiting = try plan.quay.find(container)
  for spot in ranked_spots(plan, container) {
    return plan.stowed_at(waiting, spot) catch _ { continue }
  }

  none
}

// By the rehandles that they add, and then by the balance. Of equal spots, the highest comes first.
fn ranked_spots(plan: Plan, container: Container) -> List<Spot> {
  legs = balances(plan)
  var ranked = List<((Int, Int), Spot)>()
  for stack, candidate in plan.stacks {
    if not has_room(candidate, container) { continue }

    before = count_rehandles(candidate.order)
    difference = worst_difference(legs, container, side_of(stack, plan.stacks.size))
    for at in reverse 0..candidate.order.size + 1 {
      added = count_rehandles(inserted(candidate.order, at, container)) - before
      ranked.push(((added, difference), Spot { stack, at }))
    }
  }

  ranked.sorted_by(entry => entry.0).map(entry => entry.1)
}

fn worst_difference(legs: [Balance], container: Container, side: balance.Side) -> Int {
  var worst = 0
  for leg in legs[container.from..container.to] {
    var loaded = copy leg
    loaded.add(side, container.weight)
    worst = max(worst, loaded.difference().units)
  }

  worst
}
