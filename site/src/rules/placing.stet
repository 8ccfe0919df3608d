// Turns a drop on the board, which shows one leg, into a place in a stack's order for the voyage.
import ./blocking { count_rehandles }
import ./container { Container, PortIndex, all_but, all_but_one }
import ./parting { best_parting }
import ./plan { Plan, Spot, cargo_of, code_is_only_at, is_rearrangement }
import ./stack { Breach, Rating, aboard, fits, inserted, looks_same }

// Where a container is to stand on one leg. The tier is counted as if it had already been taken
// out.
pub data Slot { leg: PortIndex, stack: Size, tier: Size }

pub fn send_to_quay(plan: Plan, code: Str) -> Plan {
  claim fails == plan.has_shipped(code)
  claim if succeeds { is_rearrangement(result, plan) }
  claim if succeeds {
    every at, stack in plan.stacks { result.stacks[at].order == all_but(stack.order, code) }
  }

  claim if succeeds { all_but(result.quay, code) == all_but(plan.quay, code) }

  spot = plan.spot_of(code) else return plan
  plan.refuse_if_shipped(spot)
  lifted = plan.unstowed(spot)
  prove every at, stack in plan.stacks {
    lifted.stacks[at].order == all_but(stack.order, code)
  } by {
    code_is_only_at(plan, spot, at)
  }

  lifted
}

// A container that goes into the order here stands in the slot's tier.
spec fn is_slot(order: [Container], at: Int, slot: Slot) -> Bool {
  0 <= at <= order.size and order[..at].count(it => it.is_aboard(slot.leg)) == slot.tier
}

spec fn can_land(rating: Rating, others: [Container], held: Container, slot: Slot) -> Bool {
  any at in 0..=others.size {
    is_slot(others, at, slot) and fits(rating, others[..at] + [held] + others[at..])
  }
}

// It's in the slot, and on every leg the others stand in the order that they did.
spec fn has_landed(order: [Container], others: [Container], held: Container, slot: Slot) -> Bool {
  any at in 0..order.size {
    order[at] == held and is_slot(order, at, slot) and looks_same(order.without(at), others)
  }
}

// A slot doesn't say whether the container goes above or below those that are only aboard on other
// legs. Of the orders that keep the stack's limits, this picks one with the fewest rehandles.
pub fn place(plan: Plan, code: Str, slot: Slot) -> Plan {
  claim if succeeds { is_rearrangement(result, plan) }

  // No other container moves.
  claim if succeeds {
    result.quay == all_but(plan.quay, code) and every at, stack in plan.stacks {
      at == slot.stack or result.stacks[at].order == all_but(stack.order, code)
    }
  }

  claim if plan.has_shipped(code) { fails }

  // Later cargo lands in the slot, unless each place for it in the stored order would break a
  // limit.
  claim every held in cargo_of(plan.stacks, plan.quay) {
    if held.code == code and not plan.has_shipped(code) {
      others = all_but(plan.stacks[slot.stack].order, code)
      if succeeds {
        has_landed(result.stacks[slot.stack].order, others, held, slot)
      } else {
        not can_land(plan.stacks[slot.stack].rating, others, held, slot)
      }
    }
  }

  lifted = send_to_quay(plan, code)
  waiting = lifted.quay.find_where(it => it.code == code) else panic("no container has this code")
  proof all_but_one(lifted.quay, waiting)

  if best_parting(lifted.stacks[slot.stack], lifted.quay[waiting], slot.leg, slot.tier)
      is some(best) {
    return land(
      lifted.with_hidden_order(slot.stack, best.below + best.above),
      waiting,
      slot,
    ) catch _ {
      panic("the best parting keeps the limits")
    }
  }

  // No order keeps the limits, so this fails with the reason.
  land(lifted, waiting, slot)
}

// Puts a container from the quay in the slot, and leaves the stack's order as it is.
fn land(plan: Plan, waiting: Size, slot: Slot) -> Plan {
  require waiting < plan.quay.size and slot.stack < plan.stacks.size
  spec others = plan.stacks[slot.stack].order
  spec held = plan.quay[waiting]
  claim if succeeds {
    is_rearrangement(result, plan)
      and result.quay == plan.quay.without(waiting)
      and every at, stack in plan.stacks {
        at == slot.stack or result.stacks[at].order == stack.order
      }
  }

  claim if succeeds {
    has_landed(result.stacks[slot.stack].order, others, held, slot)
  } else {
    not can_land(plan.stacks[slot.stack].rating, others, held, slot)
  }

  order = plan.stacks[slot.stack].order
  var first_breach: Breach? = none
  positions = positions_for(order, plan.quay[waiting], slot)
  for tried, at in positions {
    invariant every refused in positions[..tried] {
      not fits(
        plan.stacks[slot.stack].rating,
        order[..refused] + [plan.quay[waiting]] + order[refused..],
      )
    }

    return plan.stowed_at(waiting, Spot { stack: slot.stack, at }) catch breach {
      if first_breach is none { first_breach = breach }
      continue
    }
  }

  fail first_breach else panic("the slot is above the top of its stack")
}

// The positions in the order that put the container in the slot, best first.
fn positions_for(order: [Container], container: Container, slot: Slot) -> List<Size> {
  claim every at: Size { result.has(at) == is_slot(order, at, slot) }

  var positions = List<Size>()
  for at in reverse 0..order.size + 1 {
    invariant every other: Size {
      positions.has(other) == (other >= at and is_slot(order, other, slot))
    }

    if aboard(order[..at], slot.leg).size == slot.tier { positions.push(at) }
  }

  positions.sorted_by(at => count_rehandles(inserted(order, at, container)))
}
