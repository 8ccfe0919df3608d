import ./sample { sample_plan }
import ./stowing { stow_all }

test "reshuffles alone find a plan for the sample that has nothing in the way" {
  var plan = stow_all(sample_plan())
  for seed in 0..40 {
    if reshuffled(plan, seed) is some(next) { plan = next }
  }

  expect plan.rehandles() == 0 and plan.quay.is_empty()
}
