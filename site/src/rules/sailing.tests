import ./fixtures { dry, plan_of, under_way }
import ./sample { sample_plan }

test "calls close in order and reopen in reverse, and the last stays open" {
  plan = plan_of([[dry("A", 0, 4)]])
  expect reopened(sailed(sailed(plan))) == sailed(plan) and reopened(sailed(plan)) == plan
  expect sailed(under_way(plan, 4)) fails Flaw.no_open_call
}

test "only cargo that waits at the call itself keeps it open" {
  waiting = dry("B", 1, 2)
  plan = sailed(plan_of([[]], quay: [waiting]))
  expect sailed(plan) fails Flaw.missed_ship(waiting)
}

test "the extra lifts at closed calls are made, and the rest are to come" {
  sample = sample_plan()
  plans = [0, 1, 2, 3, 4].map(calls => under_way(Plan(sample.voyage, sample.stacks, []), calls))
  expect plans.map(it => (it.rehandles_made(), it.rehandles_to_come()))
    == [(0, 9), (0, 9), (4, 5), (7, 2), (9, 0)]
}
