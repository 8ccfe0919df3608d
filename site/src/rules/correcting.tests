import ./fixtures { dry, layout, rated_plan, reefer, roomy, roomy_plan, under_way }
import ./manifest { added }
import ./plan { Flaw }
import ./stack { Rating }

test "a corrected container keeps its place for as long as the stack can take it" {
  plan = rated_plan([[dry("A", 0, 2), dry("B", 0, 1)]], Rating { ..roomy, limit: 25.0 })
  expect layout(corrected(plan, "A", dry("Z", 0, 2, weight: 15.0)).plan) == "Z B"
  expect layout(corrected(plan, "A", dry("A", 0, 2, weight: 15.1)).plan) == "B | quay: A"
  expect corrected(plan, "A", dry("B", 0, 2)) fails Flaw.repeated_container("B")
}

test "one of a saved pair can be corrected or respelled, but no third can join them" {
  plan = roomy_plan([[dry("K 1", 0, 1)], [dry("K1", 0, 1), dry("M", 0, 1)]])
  expect layout(corrected(plan, "K1", dry("K1", 0, 2)).plan) == "K 1 | K1 M"
  expect layout(corrected(plan, "K1", dry("K-1", 0, 1)).plan) == "K 1 | K-1 M"
  expect corrected(plan, "K1", dry("K 1", 0, 1)) fails Flaw.repeated_container("K 1")
  expect corrected(plan, "M", dry("K-1", 0, 1)) fails Flaw.repeated_container("K 1")
  expect added(plan, [dry("K-1", 0, 1)]) fails Flaw.repeated_container("K 1")
  expect layout(added(plan, [dry("N", 0, 1)])) == "K 1 | K1 M | quay: N"
}

test "a refused correction names the earliest call that it would alter" {
  (gone, aboard) = (dry("Gone", 0, 2), dry("Aboard", 1, 4))
  plan = under_way(roomy_plan([[aboard, gone]]), 3)
  expect corrected(plan, "Gone", gone).plan == plan
  expect corrected(plan, "Aboard", dry("Aboard", 1, 3)).plan.container("Aboard")?.to == 3
  expect corrected(plan, "Aboard", dry("Aboard", 1, 2)) fails MustReopen { call: 2 }
  expect corrected(plan, "Gone", dry("Gone", 0, 4)) fails MustReopen { call: 2 }
  expect corrected(plan, "Gone", dry("Gone", 0, 1)) fails MustReopen { call: 1 }
  expect corrected(plan, "Aboard", reefer("Aboard", 1, 3)) fails MustReopen { call: 1 }
  expect corrected(plan, "Aboard", dry("Aboard", 3, 4)) fails MustReopen { call: 1 }
  expect corrected(plan, "Aboard", dry("Aboard", 0, 4)) fails MustReopen { call: 0 }
}
