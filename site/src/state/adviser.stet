// Keeps the suggestions up to date. A large bay takes a while to search, so that's done in slices.
import widgets/toasts
import ../rules/advice { Suggestion, best_for, shortlist, worth_trying }
import ../rules/plan { Plan }
import ../rules/reshuffle { reshuffled }
import ../rules/stowing { stow_all }
import ../wording
import ./document
import ./timeline
import ../rules/container { Container }

const most_suggestions = 3
const reshuffle_attempts = 200
const slice_time = 12ms

data Findings { plan: Plan, suggestions: List<Suggestion> }

var findings: Findings? = none
var pointed_at: Size? = none

// It's none during a search, so that a suggestion for an older plan can never be applied.
pub live suggestions: List<Suggestion>? = if @findings is some(found)
    and found.plan == document.plan {
  found.suggestions
} else {
  none
}

// The codes of the containers that the suggestion under the pointer would move.
pub live highlighted: List<Text> = if @pointed_at is some(at)
    and @suggestions?.get(at) is some(suggestion) {
  suggestion.spots().map(spot => "{document.plan.at(spot).code}")
} else {
  []
}

task search {
  restart on document.plan

  searched = copy document.plan
  var found = List<Suggestion>(), slice_start = Clock.monotonic()
  for container in worth_trying(searched) {
    if best_for(searched, container.code) is some(suggestion) { found.push(suggestion) }
    slice_start = await rest_if_due(slice_start)
  }

  @findings = Findings { plan: searched, suggestions: shortlist(found, most_suggestions) }
}

// Lets the page draw if this slice is used up, and returns when the current slice began.
fn rest_if_due(slice_start: MonotonicTime) -> MonotonicTime {
  if Clock.monotonic() - slice_start < slice_time { return slice_start }
  await sleep(1ms)
  Clock.monotonic()
}

pub fn point_at(position: Size?) { @pointed_at = position }

pub fn apply(suggestion: Suggestion) {
  bring_into_view(suggestion.spots().map(spot => document.plan.at(spot)))
  @pointed_at = none
  document.change(suggestion.plan)
}

// Makes as many changes as it takes, as one step to undo.
pub action improve() {
  skip if running

  start = copy document.plan
  swapped = await swap_until_stuck(start)
  shuffled = await reshuffle_repeatedly(swapped)
  best = await swap_until_stuck(shuffled)

  if document.plan != start {
    toasts.show("The plan changed during the search, so the result was dropped.")
  } else if best == start {
    toasts.show("No better plan was found.")
  } else {
    document.change(best)
    toasts.show(wording.effect(start, best), kind: :success)
  }
}

fn swap_until_stuck(start: Plan) -> Plan {
  var best = copy start, is_improving = true, slice_start = Clock.monotonic()
  while is_improving {
    is_improving = false
    for container in worth_trying(best) {
      if best_for(best, container.code) is some(found) { (best, is_improving) = (found.plan, true) }
      slice_start = await rest_if_due(slice_start)
    }
  }

  best
}

// The planner's own layout is kept unless another one really saves a lift.
fn reshuffle_repeatedly(start: Plan) -> Plan {
  var current = copy start, slice_start = Clock.monotonic()
  for _ in 0..reshuffle_attempts {
    if current.rehandles() == 0 { break }
    if reshuffled(current, Random.below(1 << 30)) is some(next) { current = next }
    slice_start = await rest_if_due(slice_start)
  }

  if current.rehandles() < start.rehandles() { current } else { start }
}

pub fn stow_the_rest() {
  before = copy document.plan
  after = stow_all(before)
  document.change(after)
  toasts.show(
    wording.stowed(before, after),
    kind: if after.quay.is_empty() { :success } else { :warning },
  )
  bring_into_view(before.quay.filter(container => not after.quay.has(container)))
}

// Turns the board to a leg on which one of these is aboard, unless it's on one already.
fn bring_into_view(moved: [Container]) {
  first = moved.first() else return
  if not moved.any(it => it.is_aboard(timeline.leg)) { timeline.show(first.from, :departure) }
}
