// Keeps the suggestions up to date. A large bay takes a while to search, so that's done in slices.
import widgets/toasts
import ../rules/advice { Suggestion, best_for, shortlist, worth_trying }
import ../rules/plan { Plan }
import ../rules/stowing { stow_all }
import ../wording
import ./document
import ./timeline
import ../rules/container

const most_suggestions = 3
const slice_time = 12ms

data Findings { plan: Plan, suggestions: List<Suggestion> }

var findings: Findings? = none
var pointed_at: Size? = none

// It's none during a search, so that a suggestion for an older plan can never be applied.
pub live suggestions: List<Suggestion>? = if @findings is some(found)
    and found.plan == document.plan {
  found.suggestions
} else {
  none
}

// The codes of the containers that the suggestion under the pointer would move.
pub live highlighted: List<Text> = if @pointed_at is some(at)
    and @suggestions?.get(at) is some(suggestion) {
  suggestion.spots().map(spot => "{document.plan.at(spot).code}")
} else {
  []
}

task search {
  restart on document.plan

  searched = copy document.plan
  var found = List<Suggestion>(), slice_start = Clock.monotonic()
  for container in worth_trying(searched) {
    if best_for(searched, container.code) is some(suggestion) { found.push(suggestion) }
    slice_start = await rest_if_due(slice_start)
  }

  @findings = Findings { plan: searched, suggestions: shortlist(found, most_suggestions) }
}

// Lets the page draw if this slice is used up, and returns when the current slice began.
fn rest_if_due(slice_start: MonotonicTime) -> MonotonicTime {
  if Clock.monotonic() - slice_start < slice_time { return slice_start }
  await sleep(1ms)
  Clock.monotonic()
}

pub fn point_at(position: Size?) { @pointed_at = position }

pub fn apply(suggestion: Suggestion) {
  bring_into_view(suggestion.spots().map(spot => document.plan.at(spot)))
  @pointed_at = none
  document.change(suggestion.plan)
}

// Takes every improvement until none is left, as one step to undo.
pub action improve() {
  skip if running

  start = copy document.plan
  var best = copy start, is_improving = true, slice_start = Clock.monotonic()
  while is_improving {
    is_improving = false
    for container in worth_trying(best) {
      if best_for(best, container.code) is some(found) { (best, is_improving) = (found.plan, true) }
      slice_start = await rest_if_due(slice_start)
      if document.plan != start {
        return toasts.show("The plan was changed, so the search stopped.")
      }
    }
  }

  document.change(best)
  toasts.show(wording.effect(start, best), kind: :success)
}

pub fn stow_the_rest() {
  before = copy document.plan
  after = stow_all(before)
  document.change(after)
  toasts.show(
    wording.stowed(before, after),
    kind: if after.quay.is_empty() { :success } else { :warning },
  )
  bring_into_view(before.quay.filter(container => not after.quay.has(container)))
}

// Turns the board to a leg on which one of these is aboard, unless it's on one already.
fn bring_into_view(moved: [container.Container]) {
  first = moved.first() else return
  if not moved.any(it => it.is_aboard(timeline.leg)) { timeline.show(first.from, :departure) }
}
