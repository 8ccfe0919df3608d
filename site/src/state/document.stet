// The plan that's open, which is saved in the browser, and its history.
import storage
import extra/undo
import widgets/toasts
import ../rules/container { find_repeats }
import ../rules/crane_sheet { sheet_for }
import ../rules/marks { find_marks }
import ../rules/plan { Plan }
import ../rules/plan_file { PlanFile }
import ../rules/refit { Refit }
import ../rules/sample { sample_plan }
import ../wording

var history = undo.History<Plan>.new(max_steps: 200)

// Earlier versions of the page kept the plan here. It stands in until the first change.
live old_store = storage.slot("stowage", PlanFile.of(sample_plan()), from_text: plan_file.parse)

// This area outlasts a crash. Undo mustn't erase what was done in another tab.
live store = storage.slot(
  "plan",
  @old_store.value,
  from_text: plan_file.parse,
  area: :unsent,
  on.outside_change: @history.clear(),
)

pub live plan: Plan =
  @store.value.plan() else panic("the slot only takes plans that keep the rules")

pub live ports = @plan.voyage.ports
pub live marks = find_marks(@plan)
pub live sheets = List.filled_by(@ports.size, port => sheet_for(@plan, port))
pub live repeats = find_repeats(@plan.cargo())
pub live is_unreadable = @store.is_unreadable or (@store.found is none and @old_store.is_unreadable)
pub live can_undo = @history.can_undo()
pub live can_redo = @history.can_redo()

pub fn port_code(port: Int) -> Text { @ports[port].code }

pub fn change(next: Plan) {
  if next == @plan { return }
  @history.record(@plan)
  @store.set(PlanFile.of(next))
}

// A change to the stacks, the route or a container, which may have put some cargo ashore.
pub fn apply_refit(done: Refit) {
  change(done.plan)
  if done.evicted.is_empty() { return }

  duration = if done.breach is not none { 10s } else if done.plan.is_under_way() { 15s } else { 5s }
  toasts.show(wording.evicted(done), kind: :warning, duration: duration)
}

pub fn undo_change() {
  var restored = copy @plan
  if @history.undo(edit restored) { @store.set(PlanFile.of(restored)) }
}

pub fn redo_change() {
  var restored = copy @plan
  if @history.redo(edit restored) { @store.set(PlanFile.of(restored)) }
}
