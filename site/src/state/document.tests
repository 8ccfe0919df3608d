import json
import test_tabs { TabStorageArea, open_tab }
import ../rules/fixtures { dry, roomy_plan }
import ../steps { move_card, pile }

with test_tabs

test "a move can be undone and redone, and outlasts a reload" {
  tab = open_tab("/")
  expect tab.is_disabled("Undo")
  move_card(tab, "KTWU 6280", "down")
  tab.press("ctrl+z")
  expect pile(tab, 6) == "6023 6154 6280"
  tab.click("Redo")
  tab.reload()
  expect pile(tab, 6) == "6023 6280 6154"
}

test "two tabs share the plan, and one can't undo the other's work" {
  (first, second) = (open_tab("/"), open_tab("/"))
  move_card(first, "KTWU 6280", "down")
  move_card(second, "KTWU 1253", "down")
  expect pile(first, 1) == "1042 1253 1187" and pile(second, 6) == "6023 6280 6154"
  expect first.is_disabled("Undo")
}

test "a damaged save is reported" {
  tab = open_tab("/")
  (area, key) = each((TabStorageArea.local, "stowage"), (TabStorageArea.unsent, "plan"))
  tab.store(area, key, "not a plan")
  tab.reload()
  expect tab.screen().contains("couldn't be read")
  move_card(tab, "KTWU 6280", "down")
  expect not tab.screen().contains("couldn't be read")
}

test "a plan that an earlier version saved is opened, and can be changed" {
  tab = open_tab("/")
  older = roomy_plan([[dry("A", 0, 1), dry("B", 0, 1)]])
  tab.store(:local, "stowage", json.encode(PlanFile.of(older)))
  tab.reload()
  expect pile(tab, 1) == "A B"
  move_card(tab, "B", "down")
  tab.reload()
  expect pile(tab, 1) == "B A"
}

// A test can't kill the browser, so this takes away what that would lose.
test "a move outlasts the loss of the browser's latest local saves" {
  tab = open_tab("/")
  move_card(tab, "KTWU 6280", "down")
  tab.store(:local, "stowage", none, is_heard: false)
  tab.reload()
  expect pile(tab, 6) == "6023 6280 6154"
}
