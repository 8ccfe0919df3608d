// The plan as it's kept in the browser or in a file. Anyone may have edited that, so it only
// becomes a Plan again by passing the same checks as any other change.
import json { Json }
import ./container { Container }
import ./plan { Plan, Voyage }
import ./stack { Rating, Stack }

pub data SavedStack { rating: Rating, order: List<Container> }
pub data PlanFile { voyage: Voyage, stacks: List<SavedStack>, quay: List<Container> }
pub PlanFile is Json

pub fn PlanFile.of(plan: Plan) -> PlanFile {
  stacks = plan.stacks.map(stack => SavedStack { rating: stack.rating, order: stack.order })
  PlanFile { voyage: plan.voyage, stacks, quay: plan.quay }
}

// It's none if what was saved breaks a rule.
pub fn PlanFile.plan(self) -> Plan? {
  Plan(@voyage, @stacks.map(saved => Stack(saved.rating, saved.order)), @quay) catch _ {
    return none
  }
}

pub fn parse(text: Str) -> PlanFile? {
  file = try json.try_decode<PlanFile>(text)
  if file.plan() is none { none } else { file }
}
