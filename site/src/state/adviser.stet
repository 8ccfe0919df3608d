// Keeps the suggestions up to date. A large bay takes a while to search, so that's done in slices.
import widgets/toasts
import ../rules/advice { Suggestion, worth_trying }
import ../rules/container { Container }
import ../rules/progress { Findings, Progress }
import ../rules/stowing { stow_all }
import ../wording
import ./document
import ./timeline

const most_suggestions = 3
const reshuffle_attempts = 200
const slice_time = 12ms

// A slice also ends after this many steps, since the clock may be coarse, or in a test stand still.
const slice_steps = 100

data TimeSlice { start: MonotonicTime, steps: Int = 0 }

var findings: Findings? = none
var pointed_at: Size? = none

// It's none during a search, so that a suggestion for an older plan can never be applied.
pub live suggestions: List<Suggestion>? = if @findings is some(found)
    and found.plan == document.plan {
  found.suggestions
} else {
  none
}

// The codes of the containers that the suggestion under the pointer would move.
pub live highlighted: List<Text> = if @pointed_at is some(at)
    and @suggestions?.get(at) is some(suggestion) {
  suggestion.spots().map(spot => "{document.plan.at(spot).code}")
} else {
  []
}

task search {
  restart on document.plan

  var found = Findings(document.plan), slice = TimeSlice()
  for container in worth_trying(found.plan) {
    found.consider(container.code)
    slice = await rest_if_due(slice)
  }

  found.keep_best(most_suggestions)
  @findings = found
}

fn TimeSlice.new() -> TimeSlice { TimeSlice { start: Clock.monotonic() } }

// Counts a step, and lets the page draw if that used up the slice. Returns the slice to go on in.
fn rest_if_due(slice: TimeSlice) -> TimeSlice {
  steps = slice.steps + 1
  if steps < slice_steps and Clock.monotonic() - slice.start < slice_time {
    return TimeSlice { ..slice, steps }
  }

  await sleep(1ms)
  TimeSlice()
}

pub fn point_at(position: Size?) { @pointed_at = position }

pub fn apply(suggestion: Suggestion) {
  bring_into_view(suggestion.spots().map(spot => document.plan.at(spot)))
  document.change(suggestion.plan)
}

// Makes as many changes as it takes, as one step to undo.
pub action improve() {
  skip if running

  swapped = await swap_until_stuck(Progress(document.plan))
  shuffled = await reshuffle_repeatedly(swapped)
  ended = await swap_until_stuck(shuffled)

  if document.plan != ended.start {
    toasts.show("The plan changed during the search, so the result was dropped.")
  } else if ended.best == ended.start {
    toasts.show("No better plan was found.")
  } else {
    document.change(ended.best)
    toasts.show(wording.effect(ended.start, ended.best), kind: :success)
  }
}

fn swap_until_stuck(start: Progress) -> Progress {
  var current = copy start, is_improving = true, slice = TimeSlice()
  while is_improving {
    is_improving = false
    for container in worth_trying(current.best) {
      if current.try_swap(container.code) { is_improving = true }
      slice = await rest_if_due(slice)
    }
  }

  current
}

// The planner's own layout is kept unless another one really saves a lift.
fn reshuffle_repeatedly(start: Progress) -> Progress {
  var current = copy start, slice = TimeSlice()
  for _ in 0..reshuffle_attempts {
    if current.best.rehandles_to_come() == 0 { break }
    current.try_reshuffle(Random.below(1 << 30))
    slice = await rest_if_due(slice)
  }

  if current.best.rehandles() < start.best.rehandles() { current } else { start }
}

pub fn stow_the_rest() {
  before = copy document.plan
  after = stow_all(before)
  document.change(after)
  toasts.show(
    wording.stowed(before, after),
    kind: if after.quay.is_empty() { :success } else { :warning },
    duration: 10s,
  )
  bring_into_view(before.quay.filter(container => not after.quay.has(container)))
}

// Turns the board to a leg on which one of these is aboard, unless it's on one already.
fn bring_into_view(moved: [Container]) {
  first = moved.first() else return
  if not moved.any(it => it.is_aboard(timeline.leg)) { timeline.show(first.from, :departure) }
}
