// Facts about where a plan's containers are, which several proofs use. None of this runs.
part of plan

// No other container, in a stack or on the quay, has the code of this one.
pub proof fn codes_differ(plan: Plan, stack: Int, at: Int) {
  require 0 <= stack < plan.stacks.size and 0 <= at < plan.stacks[stack].order.size

  spec code = plan.stacks[stack].order[at].code
  claim plan.quay.all(container => container.code != code)
  claim every other, candidate in plan.stacks {
    every position, container in candidate.order {
      if container.code == code { other == stack and position == at }
    }
  }

  orders_around(plan.stacks, stack)
}

// No other container has its code, so to take out that code is to take out just that spot.
pub proof fn code_is_only_at(plan: Plan, spot: Spot, stack: Int) {
  require plan.has(spot) and 0 <= stack < plan.stacks.size
  claim all_but(plan.stacks[stack].order, plan.at(spot).code)
    == order_if_taken_out(plan.stacks[stack].order, stack, spot)

  orders_around(plan.stacks, spot.stack)
  if stack != spot.stack {
    filter_all(plan.stacks[stack].order, it => it.code != plan.at(spot).code)
  }
}

// No other container in the stack has its code, wherever in the plan it is.
pub proof fn has_its_code_alone(plan: Plan, container: Container, stack: Int) {
  require cargo_of(plan.stacks, plan.quay).has(container) and 0 <= stack < plan.stacks.size
  claim plan.stacks[stack].order.all(it => it.code != container.code or it == container)
}

proof fn orders_around(stacks: [Stack], at: Int) {
  claim if 0 <= at < stacks.size {
    stacks.flat_map(stack => stack.order)
      == stacks[..at].flat_map(stack => stack.order)
        + stacks[at].order
        + stacks[at + 1..].flat_map(stack => stack.order)
  }
}
