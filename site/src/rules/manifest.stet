// Adds, corrects and removes containers.
import ./container { Container }
import ./placing { send_to_quay }
import ./plan { Plan }
import ./stack { Breach, Stack }

// `evicted` has the stack that could no longer take the container, and why.
pub data Correction { plan: Plan, evicted: (Size, Breach)? = none }

// New containers wait on the quay.
pub fn added(plan: Plan, containers: [Container]) -> Plan {
  Plan(plan.voyage, plan.stacks, plan.quay + containers)
}

pub fn removed(plan: Plan, code: Str) -> Plan {
  ashore = send_to_quay(plan, code)
  Plan(ashore.voyage, ashore.stacks, ashore.quay.filter(it => it.code != code)) catch _ {
    panic("less cargo can't make a plan flawed")
  }
}

// A container weighs what it weighs, so a correction isn't refused for breaking a stack's limit.
// The container keeps its place if it can, and otherwise goes back to the quay.
pub fn corrected(plan: Plan, code: Str, container: Container) -> Correction {
  waiting = added(removed(plan, code), [container])
  spot = plan.spot_of(code) else return Correction { plan: waiting }
  stowed = waiting.stowed(waiting.quay.size - 1, spot) catch breach {
    return Correction { plan: waiting, evicted: (spot.stack, breach) }
  }

  Correction { plan: stowed }
}

pub fn cleared(plan: Plan) -> Plan { with_empty_bay(plan, []) }

pub fn all_ashore(plan: Plan) -> Plan { with_empty_bay(plan, plan.cargo()) }

fn with_empty_bay(plan: Plan, quay: [Container]) -> Plan {
  Plan(plan.voyage, plan.stacks.map(stack => Stack.empty(stack.rating)), quay) catch _ {
    panic("this cargo was already in the plan")
  }
}
