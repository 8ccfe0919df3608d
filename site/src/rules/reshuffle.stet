// Single swaps can get stuck short of a good plan. A reshuffle gets past that, by taking the later
// cargo out of a few stacks and stowing it again in another order.
import random
import ./advice { excess, is_no_worse }
import ./container { max_ports }
import ./plan { Plan, Spot, is_rearrangement }
import ./stowing { stow_in_turn }

const stacks_emptied = 3

// One attempt, which the seed decides. A plan that's only as good is returned too, since the next
// attempt may get further from there.
pub fn reshuffled(plan: Plan, seed: Size) -> Plan? {
  claim if result is some(after) { is_no_worse(after, plan) }

  after = restowed(plan, seed)
  if after.quay != plan.quay or after.rehandles() > plan.rehandles() { return none }
  for leg in 0..max_ports {
    if excess(after, leg) > excess(plan, leg) { return none }
  }

  after
}

fn restowed(plan: Plan, seed: Size) -> Plan {
  claim is_rearrangement(result, plan)

  var dice = random.new(u64(seed)), stacks = List.filled_by(plan.stacks.size, stack => Size(stack))
  dice.shuffle(edit stacks)
  stacks.truncate(stacks_emptied)

  cleared = emptied(plan, stacks)
  var queue = cleared.quay[plan.quay.size..].list()
  dice.shuffle(edit queue)
  queue.sort_by(it => (not it.is_reefer, it.from - it.to))
  stow_in_turn(cleared, queue)
}

fn emptied(plan: Plan, stacks: [Size]) -> Plan {
  claim is_rearrangement(result, plan)

  var cleared = copy plan
  for stack in stacks {
    while cleared.stacks[stack].order.find_where(it => not cleared.is_shipped(it)) is some(at) {
      cleared = cleared.unstowed(Spot { stack, at })
    }
  }

  cleared
}
