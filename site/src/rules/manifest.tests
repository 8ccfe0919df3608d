import ./fixtures { dry, layout, plan_of, roomy }
import ./plan { Flaw }
import ./stack { Rating }

test "a corrected container keeps its place for as long as the stack can take it" {
  plan = plan_of([[dry("A", 0, 2), dry("B", 0, 1)]], rating: Rating { ..roomy, limit: 25.0 })
  expect layout(corrected(plan, "A", dry("Z", 0, 2, weight: 15.0)).plan) == "Z B"
  expect layout(corrected(plan, "A", dry("A", 0, 2, weight: 15.1)).plan) == "B | quay: A"
  expect corrected(plan, "A", dry("B", 0, 2)) fails Flaw.repeated_container("B")
  expect layout(removed(plan, "A")) == "B"
}
