import test_tabs { css }
import ../rules/fixtures { plan_of, reefer }
import ../steps { open_plan }

with test_tabs

test "a reefer's card shows all of a standard container number" {
  tab = open_plan(plan_of([[reefer("MSWU1234567", 0, 1)], [], [], [], [], [], [], [], [], []]))
  tab.resize(1366, 800)
  expect not tab.overflows_horizontally(css(".code"))
}
