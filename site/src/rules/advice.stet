// The swaps and moves that the page suggests. The search proposes them, and `judge` decides.
import ./balance { balance_on }
import ./container { Container, PortIndex, Tonnes, max_ports }
import ./marks { find_marks }
import ./plan { Plan, Spot, is_rearrangement }
import ./search { Change, proposals }

// `plan` is the plan with the change made. `eased` is the excess imbalance that it removes.
pub data Suggestion { change: Change, plan: Plan, saved: Int, eased: Tonnes }

// A better plan mustn't be paid for with lifts, with cargo left behind, with a looser limit or with
// balance.
pub spec fn is_no_worse(after: Plan, before: Plan) -> Bool {
  after.rehandles() <= before.rehandles()
    and is_rearrangement(after, before)
    and after.quay == before.quay
    and every leg in 0..max_ports { excess(after, leg) <= excess(before, leg) }
}

// It saves just the lifts that it says, and it's some help.
spec fn is_sound(suggestion: Suggestion, before: Plan) -> Bool {
  after = suggestion.plan
  is_no_worse(after, before)
    and suggestion.saved == before.rehandles() - after.rehandles()
    and (suggestion.saved > 0
      or any leg in 0..max_ports { excess(after, leg) < excess(before, leg) })
}

pub fn excess(plan: Plan, leg: PortIndex) -> Tonnes { balance_on(plan, leg).excess() }

fn judge(plan: Plan, change: Change) -> Suggestion? {
  claim if result is some(suggestion) { is_sound(suggestion, plan) }

  after = match change {
    :swap(a, b) => plan.swapped(a, b) catch _ { return none }
    :move(from, to) => plan.moved(from, to) catch _ { return none }
  }

  var eased: Tonnes = 0.0
  for leg in 0..max_ports {
    gain = excess(plan, leg) - excess(after, leg)
    if gain < 0.0 { return none }
    eased += gain
  }

  saved = plan.rehandles() - after.rehandles()
  if saved < 0 or (saved == 0 and eased == 0.0) { return none }
  Suggestion { change, plan: after, saved, eased }
}

// The best swap or move for one stowed container.
pub fn best_for(plan: Plan, code: Str) -> Suggestion? {
  claim if result is some(suggestion) { is_sound(suggestion, plan) }

  for change in proposals(plan, try plan.spot_of(code)) {
    if judge(plan, change) is some(suggestion) { return suggestion }
  }

  none
}

// A lift can only be saved by moving a blocker or what it covers, but any container may help the
// balance.
pub fn worth_trying(plan: Plan) -> List<Container> {
  stowed = plan.stacks.flat_map(stack => stack.order)
  if balance.balances(plan).any(leg => not leg.is_within_tolerance()) { return stowed }

  marks = find_marks(plan)
  stowed.filter(container => marks.has(container.code))
}

// The best few, no two of which move the same container.
pub fn shortlist(take found: List<Suggestion>, limit: Size) -> List<Suggestion> {
  found.sort_by(it => (-it.saved, -it.eased.units, it.change is :move(_, _)))

  var chosen = List<Suggestion>(), taken = List<Spot>()
  for suggestion in take found {
    spots = suggestion.spots()
    if chosen.size == limit or spots.any(spot => taken.has(spot)) { continue }
    taken.append(spots)
    chosen.push(suggestion)
  }

  chosen
}

// Where the containers that it moves are, before the change.
pub fn Suggestion.spots(self) -> List<Spot> {
  match @change {
    :swap(a, b) => [a, b]
    :move(from, _) => [from]
  }
}
