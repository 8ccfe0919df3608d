// The checks that look at every leg at once.
import ./balance { balance_on, port_weight, starboard_weight }
import ./container { PortIndex, Tonnes, total_weight }
import ./plan { Plan }
import ./stack { Stack }

pub data Headroom { stack: Size, spare: Tonnes }

pub fn peak_weight(stack: Stack) -> Tonnes {
  stack.order.map(loaded => total_weight(stack.pile(loaded.from))).max() else 0.0
}

// Of the stacks that are used, the one that comes nearest its weight limit.
pub fn fullest_stack(plan: Plan) -> Headroom? {
  var used = List<Headroom>()
  for at, stack in plan.stacks {
    if stack.order.is_empty() { continue }
    used.push(Headroom { stack: at, spare: stack.rating.limit - peak_weight(stack) })
  }

  used.min_by(headroom => headroom.spare)
}

pub fn lopsided_legs(plan: Plan) -> List<PortIndex> {
  claim every leg in 0..plan.voyage.ports.size - 1 {
    result.has(leg)
      == ((port_weight(plan, leg) - starboard_weight(plan, leg)).abs() > plan.voyage.tolerance)
  }

  var legs = List<PortIndex>()
  for leg in 0..plan.leg_count() {
    if not balance_on(plan, leg).is_within_tolerance() { legs.push(leg) }
  }

  legs
}

pub fn is_ideal(plan: Plan) -> Bool { plan.rehandles() == 0 and lopsided_legs(plan).is_empty() }
