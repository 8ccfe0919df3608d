// The plan as it's kept in the browser or in a file. Anyone may have edited that, so it only
// becomes a Plan again by passing the same checks as any other change.
import json { Json }
import ./container { Container }
import ./plan { Plan, Voyage }
import ./stack { Rating, Stack }

pub data SavedStack { rating: Rating, order: List<Container> }
pub data PlanFile { voyage: Voyage, stacks: List<SavedStack>, quay: List<Container> }
pub PlanFile is Json

spec fn describes(file: PlanFile, plan: Plan) -> Bool {
  file.voyage == plan.voyage
    and file.quay == plan.quay
    and file.stacks.size == plan.stacks.size
    and every at, saved in file.stacks {
      saved.rating == plan.stacks[at].rating and saved.order == plan.stacks[at].order
    }
}

pub fn PlanFile.of(plan: Plan) -> PlanFile {
  claim describes(result, plan)

  stacks = plan.stacks.map(stack => SavedStack { rating: stack.rating, order: stack.order })
  PlanFile { voyage: plan.voyage, stacks, quay: plan.quay }
}

// It's none if what was saved breaks a rule.
pub fn PlanFile.plan(self) -> Plan? {
  claim if result is some(opened) { describes(self, opened) }
  claim every saved: Plan {
    if describes(self, saved) { result == saved }
  }

  Plan(@voyage, @stacks.map(saved => Stack(saved.rating, saved.order)), @quay) catch _ {
    return none
  }
}

pub proof fn reads_back(plan: Plan) { claim PlanFile.of(plan).plan() == plan }

// A Container is dry by default, and a saved type has to keep its defaults. A file only reads as
// these types if it says of every container whether it needs power.
data PowerNeed { is_reefer: Bool }
data StackNeeds { order: List<PowerNeed> }
data FileNeeds { stacks: List<StackNeeds>, quay: List<PowerNeed> }
FileNeeds is Json

pub fn parse(text: Str) -> PlanFile? {
  if json.try_decode<FileNeeds>(text) is none { return none }
  file = try json.try_decode<PlanFile>(text)
  if file.plan() is none { none } else { file }
}
