import test_tabs { css, open_tab }
import ../rules/fixtures { codes, dry, layout, left_hamburg }
import ../rules/manifest
import ../steps { extra_lifts, open_plan, open_window, pile, saved_plan }

with test_tabs

test "a lower limit sends what's over it back to the quay" {
  tab = open_tab("/")
  tab.click("Stacks")
  tab.type("Stack 1 weight limit", "41")
  tab.type("Stack 1 powered tiers", "3")
  tab.type("Allowed difference between the sides, t", "10")
  tab.click("Save")
  expect pile(tab, 1) == "1042 1187" and tab.count(css("#stack-1 .powered")) == 3
  expect tab.texts(css(".load"))[0] == "40.5 of 41.0 t"
  expect tab.is_visible("11.5 t heavy to port, over the 10.0 t allowed")
  expect tab.is_visible("1 container no longer fitted, and went back to the quay.")
}

test "a light container stays under a lower limit, though a heavier one beneath it goes" {
  set_time_limit(120s)
  tab = open_window(1440, 900)
  tab.click("Stacks")
  tab.type("Stack 1 weight limit", "35")
  tab.click("Save")
  expect tab.is_visible("2 containers no longer fitted, and went back to the quay.")
  expect codes(saved_plan(tab).quay[3..]) == "KTWU 1187 KTWU 1316"
  expect pile(tab, 1) == "1042 1253" and extra_lifts(tab) == 8
}

test "limits that are blank or make no sense aren't saved" {
  tab = open_tab("/")
  tab.click("Stacks")
  tab.type("Stack 2 tiers", "")
  tab.click("Save")
  expect tab.is_visible("Fill in all three numbers for stack 2.")
  tab.type("Stack 2 tiers", "5")
  tab.type("Stack 2 powered tiers", "6")
  tab.click("Save")
  expect tab.is_visible("Stack 2 can't have more powered tiers than tiers.")
  tab.type("Stack 2 powered tiers", "2")
  tab.type("Stack 2 weight limit", "-5")
  tab.click("Save")
  tab.click("Cancel")
  expect tab.is_disabled("Undo")
}

test "a seventh stack puts the fourth on the centerline, until it's undone" {
  tab = open_tab("/")
  tab.click("Stacks")
  tab.click("Add a stack")
  tab.click("Save")
  expect tab.texts(css(".side-weight b")) == ["210.0 t", "108.5 t"]
  tab.click("Undo")
  expect tab.count(css(".column")) == 6
}

test "under way, only a stack's limits can change, and only later cargo makes room" {
  set_time_limit(120s)
  tab = open_plan(left_hamburg([dry("A", 0, 2, weight: 25.0), dry("B", 1, 2, weight: 20.0)]))
  tab.click("Stacks")
  tab.click("Add a stack")
  tab.click("Save")
  expect tab.is_visible("The ship has sailed from Hamburg, so the number of stacks can't change.")
  tab.click("Remove the last stack")
  tab.type("Allowed difference between the sides, t", "40")
  tab.click("Save")
  expect tab.is_visible("The ship has sailed from Hamburg, so the allowed difference can't change.")
  tab.type("Allowed difference between the sides, t", "30")
  tab.type("Stack 1 weight limit", "24.9")
  tab.click("Save")
  expect tab.is_visible(
    "Stack 1 would weigh 25.0 t leaving Hamburg, over its 24.9 t limit. The ship has sailed from there."
  )

  tab.type("Stack 1 weight limit", "25")
  tab.click("Save")
  expect tab.is_visible("B no longer fitted, and went back to the quay.")
  expect layout(saved_plan(tab)) == "A | quay: B"
}

test "under way, each container that goes back to the quay is named, and no other" {
  plan = left_hamburg([dry("B", 1, 2), dry("A", 0, 2), dry("C", 1, 3), dry("D", 2, 3)])
  tab = open_plan(manifest.added(plan, [dry("Waiting", 1, 2)]))
  tab.click("Stacks")
  tab.type("Stack 1 tiers", "1")
  tab.click("Save")
  expect tab.is_visible("B, C no longer fitted, and went back to the quay.")
}
