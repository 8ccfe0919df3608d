// Adds, corrects and removes containers.
import ./container { Container, all_but, identity }
import ./placing { send_to_quay }
import ./plan { Plan, Spot, cargo_of, has_same_limits, is_bookable }
import ./stack { Breach, Stack, fits }

// `evicted` has the stack that could no longer take the container, and why.
pub data Correction { plan: Plan, evicted: (Size, Breach)? = none }

spec fn times_booked(cargo: [Container], number: Text) -> Int {
  cargo.count(container => identity(container.code) == number)
}

// No container is booked twice, however it's spelled, unless it was booked that often before.
spec fn books_none_again(after: Plan, before: Plan) -> Bool {
  every number: Text {
    times_booked(cargo_of(after.stacks, after.quay), number)
      <= max(times_booked(cargo_of(before.stacks, before.quay), number), 1)
  }
}

// New containers wait on the quay.
pub fn added(plan: Plan, containers: [Container]) -> Plan {
  claim if succeeds { books_none_again(result, plan) }
  claim succeeds == is_bookable(cargo_of(plan.stacks, plan.quay) + containers, plan.voyage)
  claim if succeeds {
    result.voyage == plan.voyage
      and result.stacks == plan.stacks
      and result.quay == plan.quay + containers
  }

  Plan(plan.voyage, plan.stacks, plan.quay + containers)
}

pub fn removed(plan: Plan, code: Str) -> Plan {
  claim has_same_limits(result, plan)
  claim every at, stack in plan.stacks { result.stacks[at].order == all_but(stack.order, code) }
  claim result.quay == all_but(plan.quay, code)
  claim cargo_of(result.stacks, result.quay) == all_but(cargo_of(plan.stacks, plan.quay), code)

  ashore = send_to_quay(plan, code)
  proof gone_from_bay(ashore.stacks, plan.stacks, code)
  Plan(ashore.voyage, ashore.stacks, ashore.quay.filter(it => it.code != code)) catch _ {
    prove false  // This is never reached.
    panic("less cargo can't make a plan flawed")
  }
}

proof fn gone_from_bay(after: [Stack], before: [Stack], code: Str) {
  require after.size == before.size
  require every at, stack in before { after[at].order == all_but(stack.order, code) }
  claim after.flat_map(stack => stack.order) == all_but(before.flat_map(stack => stack.order), code)

  if before.size > 0 {
    gone_from_bay(after[..after.size - 1], before[..before.size - 1], code)
  }
}

spec fn with_correction(order: [Container], code: Str, container: Container) -> [Container] {
  order.map(it => if it.code == code { container } else { it })
}

// A container weighs what it weighs, so a correction isn't refused for breaking a stack's limit.
// The container keeps its place if it can, and otherwise goes back to the quay.
pub fn corrected(plan: Plan, code: Str, container: Container) -> Correction {
  spec cargo = all_but(cargo_of(plan.stacks, plan.quay), code) + [container]
  claim if succeeds { books_none_again(result.plan, plan) }
  claim succeeds == is_bookable(cargo, plan.voyage)
  claim if succeeds {
    has_same_limits(result.plan, plan)
      and is_permutation(cargo_of(result.plan.stacks, result.plan.quay), cargo)
  }

  claim if succeeds {
    every at, stack in plan.stacks {
      amended = with_correction(stack.order, code, container)
      result.plan.stacks[at].order
        == if fits(stack.rating, amended) { amended } else { all_but(stack.order, code) }
    }
  }

  waiting = added(removed(plan, code), [container])
  spot = plan.spot_of(code) else return Correction { plan: waiting }
  stowed = waiting.stowed(waiting.quay.size - 1, spot) catch breach {
    return Correction { plan: waiting, evicted: (spot.stack, breach) }
  }

  Correction { plan: stowed }
}

pub fn cleared(plan: Plan) -> Plan {
  claim has_same_limits(result, plan) and cargo_of(result.stacks, result.quay).is_empty()

  with_empty_bay(plan, [])
}

pub fn all_ashore(plan: Plan) -> Plan {
  claim has_same_limits(result, plan) and result.stacks.all(stack => stack.order.is_empty())
  claim result.quay == cargo_of(plan.stacks, plan.quay)

  with_empty_bay(plan, plan.cargo())
}

fn with_empty_bay(plan: Plan, quay: [Container]) -> Plan {
  proved require is_bookable(quay, plan.voyage)
  claim has_same_limits(result, plan) and result.quay == quay
  claim result.stacks.all(stack => stack.order.is_empty())

  Plan(plan.voyage, plan.stacks.map(stack => Stack.empty(stack.rating)), quay) catch _ {
    prove false  // This is never reached.
    panic("this cargo was already in the plan")
  }
}
