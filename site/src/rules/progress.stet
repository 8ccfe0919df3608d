// What a search has found so far. The page searches in slices, and however it joins them, it can
// only take the steps that are here.
import ./advice { Suggestion, are_separate, best_for, is_no_worse, is_sound, shortlist }
import ./plan { Plan }
import ./reshuffle { reshuffled }

// The single changes that would help one plan.
pub type Findings { pub readonly plan: Plan, pub readonly suggestions: List<Suggestion> }
  claim every suggestion in @suggestions { is_sound(suggestion, @plan) }

pub fn Findings.new(take plan: Plan) -> Findings {
  claim result.plan == plan

  Findings { plan, suggestions: [] }
}

pub fn Findings.consider(edit self, code: Str) {
  claim @plan == old @plan

  if best_for(@plan, code) is some(suggestion) { @suggestions.push(suggestion) }
}

pub fn Findings.keep_best(edit self, limit: Size) {
  claim @plan == old @plan
  claim @suggestions.size <= limit and are_separate(@suggestions)
  claim if limit > 0 {
    every other in old @suggestions {
      @suggestions.size > 0 and @suggestions[0].saved >= other.saved
    }
  }

  @suggestions = shortlist(@suggestions, limit)
}

// The longer search, which makes one change on top of another.
pub type Progress { pub readonly start: Plan, pub readonly best: Plan }
  claim is_no_worse(@best, @start)

pub fn Progress.new(plan: Plan) -> Progress {
  claim result.start == plan and result.best == plan

  Progress { start: plan, best: plan }
}

// Makes the best swap or move for one container. Returns false if none helps.
pub fn Progress.try_swap(edit self, code: Str) -> Bool {
  claim @start == old @start

  suggestion = best_for(@best, code) else return false
  @best = suggestion.plan
  true
}

pub fn Progress.try_reshuffle(edit self, seed: Size) {
  claim @start == old @start

  if reshuffled(@best, seed) is some(next) { @best = next }
}
