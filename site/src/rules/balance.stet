// The weight on each side of the bay. A middle stack is on the centerline, and counts for neither.
import ./container { PortIndex, Tonnes, total_weight }
import ./plan { Plan }
import ./stack { Stack }

pub type Side = port | center | starboard

pub data Balance { port: Tonnes, starboard: Tonnes, tolerance: Tonnes }

pub fn side_of(stack: Size, stack_count: Size) -> Side {
  if stack < stack_count / 2 {
    :port
  } else if stack >= stack_count - stack_count / 2 {
    :starboard
  } else {
    :center
  }
}

pub proof fn sides_mirror_each_other(stack: Size, mirror: Size, stack_count: Size) {
  require stack + mirror + 1 == stack_count
  claim (side_of(stack, stack_count) == :port) == (stack < mirror)
  claim (side_of(stack, stack_count) == :starboard) == (stack > mirror)
}

// What a stack has loaded by the start of a leg, and hasn't yet discharged.
spec fn stack_weight(stack: Stack, leg: Int) -> Tonnes {
  stack.order.filter(it => it.from <= leg < it.to).sum(it => it.weight)
}

spec fn weight_aboard(stacks: [Stack], leg: Int) -> Tonnes {
  stacks.sum(stack => stack_weight(stack, leg))
}

pub spec fn port_weight(plan: Plan, leg: Int) -> Tonnes {
  weight_aboard(plan.stacks[..plan.stacks.size / 2], leg)
}

pub spec fn starboard_weight(plan: Plan, leg: Int) -> Tonnes {
  weight_aboard(plan.stacks[(plan.stacks.size + 1) / 2..], leg)
}

pub fn balance_on(plan: Plan, leg: PortIndex) -> Balance {
  claim result.port == port_weight(plan, leg)
  claim result.starboard == starboard_weight(plan, leg)
  claim result.tolerance == plan.voyage.tolerance

  weights = plan.stacks.map(stack => total_weight(stack.pile(leg)))

  // Without these steps, the proof takes a long search.
  prove every at, stack in plan.stacks { weights[at] == stack_weight(stack, leg) }
  proof weights_add_up(weights[..weights.size / 2], plan.stacks[..weights.size / 2], leg)
  proof weights_add_up(
    weights[(weights.size + 1) / 2..],
    plan.stacks[(weights.size + 1) / 2..],
    leg,
  )

  balance_of(weights, plan.voyage.tolerance)
}

proof fn weights_add_up(weights: [Tonnes], stacks: [Stack], leg: Int) {
  require weights.size == stacks.size
  require every at, stack in stacks { weights[at] == stack_weight(stack, leg) }
  claim weights.sum() == weight_aboard(stacks, leg)

  if stacks.size > 0 {
    weights_add_up(weights[..weights.size - 1], stacks[..stacks.size - 1], leg)
  }
}

pub fn balance_of(stack_weights: [Tonnes], tolerance: Tonnes) -> Balance {
  claim result.port == stack_weights[..stack_weights.size / 2].sum()
  claim result.starboard == stack_weights[(stack_weights.size + 1) / 2..].sum()
  claim result.tolerance == tolerance

  var balance = Balance { port: 0.0, starboard: 0.0, tolerance }
  for stack, weight in stack_weights {
    invariant balance.port == stack_weights[..min(stack, stack_weights.size / 2)].sum()
    invariant balance.starboard
      == stack_weights[min(stack, (stack_weights.size + 1) / 2)..stack].sum()

    balance.add(side_of(stack, stack_weights.size), weight)
  }

  balance
}

// One for each leg.
pub fn balances(plan: Plan) -> List<Balance> {
  List.filled_by(plan.leg_count(), leg => balance_on(plan, leg))
}

pub fn Balance.add(edit self, side: Side, weight: Tonnes) {
  match side {
    :port => @port += weight
    :starboard => @starboard += weight
    :center => {}
  }
}

pub fn Balance.difference(self) -> Tonnes { (@starboard - @port).abs() }

pub fn Balance.heavy_side(self) -> Side {
  if @port > @starboard { :port } else if @starboard > @port { :starboard } else { :center }
}

// How far the difference is beyond the tolerance.
pub fn Balance.excess(self) -> Tonnes {
  claim result == max(max(@port - @starboard, @starboard - @port) - @tolerance, 0.0)

  max(@difference() - @tolerance, 0.0)
}

pub fn Balance.is_within_tolerance(self) -> Bool {
  claim result == (@port <= @starboard + @tolerance and @starboard <= @port + @tolerance)

  @excess() == 0.0
}
