import test_tabs { open_tab }
import ../steps { saved_plan }

with test_tabs

test "a dialog that was left open doesn't bring back a limit that another tab has lowered" {
  (first, second) = (open_tab("/"), open_tab("/"))
  first.click("Stacks")
  second.click("Stacks")
  second.type("Stack 1 weight limit", "55")
  second.click("Save")

  first.type("Stack 2 tiers", "6")
  first.click("Save")
  expect saved_plan(first).stacks[0].rating.limit == 55.0
}
