// Records how far the ship has got.
import ./container { PortIndex }
import ./plan { Flaw, Plan, Voyage }

spec fn only_closes(after: Plan, before: Plan, closed_calls: Int) -> Bool {
  after.voyage.closed_calls == closed_calls
    and after.voyage == (Voyage { ..before.voyage, closed_calls: after.voyage.closed_calls })
    and after.stacks == before.stacks
    and after.quay == before.quay
}

// Closes the first open call.
pub fn sailed(plan: Plan) -> Plan {
  spec port = plan.voyage.closed_calls
  claim succeeds == (port + 1 < plan.voyage.ports.size and plan.quay.all(it => it.from != port))
  claim if succeeds { only_closes(result, plan, port + 1) }

  closed_calls = PortIndex.of(plan.voyage.closed_calls + 1) else fail Flaw.no_open_call
  Plan(Voyage { ..plan.voyage, closed_calls }, plan.stacks, plan.quay)
}

// Reopens the latest closed call.
pub fn reopened(plan: Plan) -> Plan {
  require plan.is_under_way()
  claim only_closes(result, plan, plan.voyage.closed_calls - 1)

  voyage = Voyage { ..plan.voyage, closed_calls: plan.voyage.closed_calls - 1 }
  Plan(voyage, plan.stacks, plan.quay) catch _ {
    prove false  // This is never reached.
    panic("an open call can't make a plan flawed")
  }
}
