import ./fixtures { under_way }
import ./sample { sample_plan }
import ./stowing { stow_all }

test "reshuffles alone find a plan for the sample that has nothing in the way" {
  var plan = stow_all(sample_plan())
  for seed in 0..40 {
    if reshuffled(plan, seed) is some(next) { plan = next }
  }

  expect plan.rehandles() == 0 and plan.quay.is_empty()
}

test "under way, reshuffles save what they can with later cargo, and move nothing else" {
  start = under_way(sample_plan(), 1)
  var plan = copy start
  for seed in 0..40 {
    if reshuffled(plan, seed) is some(next) { plan = next }
  }

  expect plan.rehandles() <= 7
  expect plan.stacks.map(stack => stack.pile(0)) == start.stacks.map(stack => stack.pile(0))
}
