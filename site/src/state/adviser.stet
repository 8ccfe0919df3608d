// Keeps the suggestions up to date. A large bay takes a while to search, so that's done in slices.
import widgets/toasts
import ../rules/advice { Suggestion, worth_trying }
import ../rules/container { Container }
import ../rules/progress { Findings, Progress }
import ../rules/stowing { stow_all }
import ../wording
import ./document
import ./timeline

const most_suggestions = 3
const reshuffle_attempts = 200
const slice_time = 12ms

var findings: Findings? = none
var pointed_at: Size? = none

// It's none during a search, so that a suggestion for an older plan can never be applied.
pub live suggestions: List<Suggestion>? = if @findings is some(found)
    and found.plan == document.plan {
  found.suggestions
} else {
  none
}

// The codes of the containers that the suggestion under the pointer would move.
pub live highlighted: List<Text> = if @pointed_at is some(at)
    and @suggestions?.get(at) is some(suggestion) {
  suggestion.spots().map(spot => "{document.plan.at(spot).code}")
} else {
  []
}

task search {
  restart on document.plan

  var found = Findings(document.plan), slice_start = Clock.monotonic()
  for container in worth_trying(found.plan) {
    found.consider(container.code)
    slice_start = await rest_if_due(slice_start)
  }

  found.keep_best(most_suggestions)
  @findings = found
}

// Lets the page draw if this slice is used up, and returns when the current slice began.
fn rest_if_due(slice_start: MonotonicTime) -> MonotonicTime {
  if Clock.monotonic() - slice_start < slice_time { return slice_start }
  await sleep(1ms)
  Clock.monotonic()
}

pub fn point_at(position: Size?) { @pointed_at = position }

pub fn apply(suggestion: Suggestion) {
  bring_into_view(suggestion.spots().map(spot => document.plan.at(spot)))
  @pointed_at = none
  document.change(suggestion.plan)
}

// Makes as many changes as it takes, as one step to undo.
pub action improve() {
  skip if running

  swapped = await swap_until_stuck(Progress(document.plan))
  shuffled = await reshuffle_repeatedly(swapped)
  ended = await swap_until_stuck(shuffled)

  if document.plan != ended.start {
    toasts.show("The plan changed during the search, so the result was dropped.")
  } else if ended.best == ended.start {
    toasts.show("No better plan was found.")
  } else {
    document.change(ended.best)
    toasts.show(wording.effect(ended.start, ended.best), kind: :success)
  }
}

fn swap_until_stuck(start: Progress) -> Progress {
  var current = copy start, is_improving = true, slice_start = Clock.monotonic()
  while is_improving {
    is_improving = false
    for container in worth_trying(current.best) {
      if current.try_swap(container.code) { is_improving = true }
      slice_start = await rest_if_due(slice_start)
    }
  }

  current
}

// The planner's own layout is kept unless another one really saves a lift.
fn reshuffle_repeatedly(start: Progress) -> Progress {
  var current = copy start, slice_start = Clock.monotonic()
  for _ in 0..reshuffle_attempts {
    if current.best.rehandles() == 0 { break }
    current.try_reshuffle(Random.below(1 << 30))
    slice_start = await rest_if_due(slice_start)
  }

  if current.best.rehandles() < start.best.rehandles() { current } else { start }
}

pub fn stow_the_rest() {
  before = copy document.plan
  after = stow_all(before)
  document.change(after)
  toasts.show(
    wording.stowed(before, after),
    kind: if after.quay.is_empty() { :success } else { :warning },
  )
  bring_into_view(before.quay.filter(container => not after.quay.has(container)))
}

// Turns the board to a leg on which one of these is aboard, unless it's on one already.
fn bring_into_view(moved: [Container]) {
  first = moved.first() else return
  if not moved.any(it => it.is_aboard(timeline.leg)) { timeline.show(first.from, :departure) }
}
