// Turns a drop on the board, which shows one leg, into a place in a stack's order for the voyage.
import ./blocking { count_rehandles }
import ./container { Container, PortIndex }
import ./plan { Plan, Spot, is_rearrangement }
import ./stack { Breach, aboard, inserted }

// Where a container is to stand on one leg. The tier is counted as if it had already been taken
// out.
pub data Slot { leg: PortIndex, stack: Size, tier: Size }

pub fn send_to_quay(plan: Plan, code: Str) -> Plan {
  claim is_rearrangement(result, plan)

  if plan.spot_of(code) is some(spot) { plan.unstowed(spot) } else { plan }
}

// A slot doesn't say whether the container goes above or below those that are only aboard on other
// legs. Of the orders that keep the stack's limits, this picks one with the fewest rehandles.
pub fn place(plan: Plan, code: Str, slot: Slot) -> Plan {
  claim if succeeds { is_rearrangement(result, plan) }

  lifted = send_to_quay(plan, code)
  waiting = lifted.quay.find_where(it => it.code == code) else panic("no container has this code")
  order = lifted.stacks[slot.stack].order

  var first_breach: Breach? = none
  for at in positions_for(order, lifted.quay[waiting], slot) {
    return lifted.stowed(waiting, Spot { stack: slot.stack, at }) catch breach {
      if first_breach is none { first_breach = breach }
      continue
    }
  }

  fail first_breach else panic("the slot is above the top of its stack")
}

// The positions in the order that put the container in the slot, best first.
fn positions_for(order: [Container], container: Container, slot: Slot) -> List<Size> {
  var positions = List<Size>()
  for at in reverse 0..order.size + 1 {
    if aboard(order[..at], slot.leg).size == slot.tier { positions.push(at) }
  }

  positions.sorted_by(at => count_rehandles(inserted(order, at, container)))
}
