// The swaps and moves that the page suggests. The search proposes them, and `judge` decides.
import ./balance { balance_on, port_weight, starboard_weight }
import ./container { Container, PortIndex, Tonnes, max_ports }
import ./marks { find_marks }
import ./plan { Plan, Spot, is_rearrangement }
import ./search { Change, proposals }

// `plan` is the plan with the change made. `eased` is the excess imbalance that it removes.
pub data Suggestion { change: Change, plan: Plan, saved: Int, eased: Tonnes }

// A better plan mustn't be paid for with lifts, with cargo left behind, with a looser limit or with
// balance.
pub spec fn is_no_worse(after: Plan, before: Plan) -> Bool {
  after.rehandles() <= before.rehandles()
    and is_rearrangement(after, before)
    and after.quay == before.quay
    and every leg in 0..max_ports { excess(after, leg) <= excess(before, leg) }
}

// The stacks differ by this change, and by nothing else.
spec fn is_made(change: Change, after: Plan, before: Plan) -> Bool {
  after.stacks.size == before.stacks.size and every at, stack in after.stacks {
    match change {
      :swap(a, b) =>
        before.has(a) and before.has(b) and stack.order == before.order_if_swapped(at, a, b)
      :move(from, to) => before.has(from) and stack.order == before.order_if_moved(at, from, to)
    }
  }
}

// A change within a stack is described by two containers, so they have to be seen together.
spec fn can_be_seen(change: Change, plan: Plan) -> Bool {
  (a, b) = match change {
    :swap(from, to) | :move(from, to) => (from, to)
  }

  if a.stack == b.stack {
    plan.has(a)
      and plan.has(b)
      and any leg in 0..max_ports { plan.at(a).is_aboard(leg) and plan.at(b).is_aboard(leg) }
  }
}

spec fn moves_later_cargo(change: Change, plan: Plan) -> Bool {
  every spot: Spot {
    if moves(change, spot) { plan.has(spot) and not plan.is_shipped(plan.at(spot)) }
  }
}

// It makes just the change and saves just the lifts that it says, and it's some help.
pub spec fn is_sound(suggestion: Suggestion, before: Plan) -> Bool {
  after = suggestion.plan
  is_made(suggestion.change, after, before)
    and can_be_seen(suggestion.change, before)
    and moves_later_cargo(suggestion.change, before)
    and is_no_worse(after, before)
    and suggestion.saved == before.rehandles() - after.rehandles()
    and (suggestion.eased > 0.0)
      == any leg in 0..max_ports { excess(after, leg) < excess(before, leg) }
    and (suggestion.saved > 0 or suggestion.eased > 0.0)
}

pub fn excess(plan: Plan, leg: PortIndex) -> Tonnes {
  spec difference = (port_weight(plan, leg) - starboard_weight(plan, leg)).abs()
  claim result == max(difference - plan.voyage.tolerance, 0.0)

  balance_on(plan, leg).excess()
}

fn judge(plan: Plan, change: Change) -> Suggestion? {
  claim if result is some(suggestion) { suggestion.change == change and is_sound(suggestion, plan) }

  // A change to later cargo isn't turned down if it can be seen, saves a lift and does no harm.
  claim every better: Plan {
    if is_made(change, better, plan)
        and can_be_seen(change, plan)
        and moves_later_cargo(change, plan)
        and is_no_worse(better, plan)
        and better.rehandles() < plan.rehandles() {
      result is not none
    }
  }

  if names_strangers(plan, change) { return none }

  after = match change {
    :swap(a, b) => plan.swapped(a, b) catch _ { return none }
    :move(from, to) => plan.moved(from, to) catch _ { return none }
  }

  var eased: Tonnes = 0.0
  for leg in 0..max_ports {
    invariant eased >= 0.0
      and (eased > 0.0) == any done in 0..leg { excess(after, done) < excess(plan, done) }
    invariant every done in 0..leg { excess(after, done) <= excess(plan, done) }

    gain = excess(plan, leg) - excess(after, leg)
    if gain < 0.0 { return none }
    eased += gain
  }

  saved = plan.rehandles() - after.rehandles()
  if saved < 0 or (saved == 0 and eased == 0.0) { return none }
  Suggestion { change, plan: after, saved, eased }
}

fn names_strangers(plan: Plan, change: Change) -> Bool {
  claim result != can_be_seen(change, plan)

  match change {
    :swap(a, b) | :move(a, b) => a.stack == b.stack and not plan.at(a).meets(plan.at(b))
  }
}

// The best swap or move for one stowed container.
pub fn best_for(plan: Plan, code: Str) -> Suggestion? {
  claim if result is some(suggestion) { is_sound(suggestion, plan) }

  for change in proposals(plan, try plan.spot_of(code)) {
    if judge(plan, change) is some(suggestion) { return suggestion }
  }

  none
}

// A lift can only be saved by moving a blocker or what it covers, but any later cargo may help the
// balance.
pub fn worth_trying(plan: Plan) -> List<Container> {
  stowed = plan.stacks.flat_map(stack => stack.order).filter(it => not plan.is_shipped(it))
  if balance.balances(plan).any(leg => not leg.is_within_tolerance()) { return stowed }

  marks = find_marks(plan)
  stowed.filter(container => marks.has(container.code))
}

spec fn moves(change: Change, spot: Spot) -> Bool {
  match change {
    :swap(a, b) => spot == a or spot == b
    :move(from, _) => spot == from
  }
}

// No two of them move the same container.
pub spec fn are_separate(suggestions: [Suggestion]) -> Bool {
  every later in 0..suggestions.size {
    every earlier in 0..later {
      every spot: Spot {
        not (moves(suggestions[later].change, spot) and moves(suggestions[earlier].change, spot))
      }
    }
  }
}

// The best few.
pub fn shortlist(take found: List<Suggestion>, limit: Size) -> List<Suggestion> {
  claim result.size <= limit
  claim every offered in result { (old found).has(offered) }
  claim are_separate(result)

  // If anything was found, something is offered, and nothing that was found saves more.
  claim if limit > 0 {
    every other in old found { result.size > 0 and result[0].saved >= other.saved }
  }

  found.sort_by(it => (-it.saved, -it.eased.units, it.change is :move(_, _)))
  spec ranked = found

  var chosen = List<Suggestion>(), taken = List<Spot>()
  for seen, suggestion in take found {
    invariant every earlier in chosen {
      every spot: Spot {
        if moves(earlier.change, spot) { taken.has(spot) }
      }
    }

    invariant are_separate(chosen)
    invariant if seen == 0 {
      chosen.is_empty() and taken.is_empty()
    } else if limit > 0 {
      chosen.first() == ranked[0]
    }

    spots = suggestion.spots()
    if chosen.size == limit or spots.any(spot => taken.has(spot)) { continue }
    taken.append(spots)
    chosen.push(suggestion)
  }

  chosen
}

// Where the containers that it moves are, before the change.
pub fn Suggestion.spots(self) -> List<Spot> {
  claim every spot: Spot { result.has(spot) == moves(@change, spot) }

  match @change {
    :swap(a, b) => [a, b]
    :move(from, _) => [from]
  }
}
