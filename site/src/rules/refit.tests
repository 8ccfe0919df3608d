import ./fixtures { dry, plan_of, reefer, under_way }

test "a refused correction names the earliest call that it would alter" {
  (gone, aboard) = (dry("Gone", 0, 2), dry("Aboard", 1, 4))
  plan = under_way(plan_of([[aboard, gone]]), 3)
  expect redirected(plan, gone, gone).plan == plan
  expect redirected(plan, aboard, dry("Aboard", 1, 3)).plan.container("Aboard")?.to == 3
  expect redirected(plan, aboard, dry("Aboard", 1, 2)) fails MustReopen { call: 2 }
  expect redirected(plan, gone, dry("Gone", 0, 4)) fails MustReopen { call: 2 }
  expect redirected(plan, gone, dry("Gone", 0, 1)) fails MustReopen { call: 1 }
  expect redirected(plan, aboard, reefer("Aboard", 1, 3)) fails MustReopen { call: 1 }
  expect redirected(plan, aboard, dry("Aboard", 3, 4)) fails MustReopen { call: 1 }
  expect redirected(plan, aboard, dry("Aboard", 0, 4)) fails MustReopen { call: 0 }
}
