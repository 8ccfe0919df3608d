import test_tabs { css, open_tab }
import ../rules/fixtures { under_way }
import ../rules/sample { sample_plan }
import ../steps { move_card, open_plan, pile, quay, saved_plan, sheet }

with test_tabs

test "the whole voyage can be stowed afresh" {
  tab = open_tab("/")
  tab.click("Plan")
  tab.click("Put everything on the quay")
  expect tab.texts(css(".waiting")) == ["21 to stow", "8 to stow", "3 to stow", "2 to stow"]
  expect quay(tab).size == 21 and tab.is_visible("13 at other ports")

  move_card(tab, "KTWU 2075", "left")
  expect pile(tab, 6) == "2075"
  tab.click("Stow the rest for me")
  expect tab.is_visible("34 of 34 containers are stowed.")
}

test "every screen has something to say when there's no cargo" {
  tab = open_tab("/")
  tab.click("Plan")
  tab.click("Remove all the cargo")
  tab.click("Remove")
  expect tab.is_visible("The bay is empty.")
  tab.click("Add some cargo")
  expect tab.is_visible("There's no cargo yet. Add a container to begin.")
  tab.click("Crane sheets")
  expect tab.has_text(css("#sheet-1"), "The crane has nothing to do here.")

  tab.click("Plan")
  tab.click("Load the sample voyage")
  tab.click("Replace")
  expect sheet(tab, 1).size == 21
}

test "under way, only later cargo goes to the quay, and removing all the cargo reopens each call" {
  set_time_limit(120s)
  tab = open_plan(under_way(sample_plan(), 2))
  tab.click("Plan")
  tab.click("Put everything on the quay")
  ashore = saved_plan(tab)
  expect ashore.quay.map(it => "{it.code}") == [1316, 3663, 4550, 5479, 6335].map(it => "KTWU {it}")
  expect (ashore.rehandles_made(), ashore.rehandles_to_come()) == (4, 4)
  expect tab.is_visible("Arriving at Le Havre")

  tab.click("Plan")
  tab.click("Remove all the cargo")
  tab.click("Remove")
  expect saved_plan(tab).cargo().is_empty() and not saved_plan(tab).is_under_way()
  tab.click("Undo")
  expect saved_plan(tab) == ashore and ashore.voyage.closed_calls == 2
}
