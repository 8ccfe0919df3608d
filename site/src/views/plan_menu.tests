import test_tabs { css, open_tab }
import ../steps { move_card, pile, quay }

with test_tabs

test "the whole voyage can be stowed afresh" {
  tab = open_tab("/")
  tab.click("Plan")
  tab.click("Put everything on the quay")
  expect tab.texts(css(".waiting")) == ["21 to stow", "8 to stow", "3 to stow", "2 to stow"]
  expect quay(tab).size == 21 and tab.is_visible("13 at other ports")

  move_card(tab, "KTWU 2075", "left")
  expect pile(tab, 6) == "2075"
  tab.click("Stow the rest for me")
  expect tab.is_visible("34 of 34 containers are stowed.")
}

test "every screen has something to say when there's no cargo" {
  tab = open_tab("/")
  tab.click("Plan")
  tab.click("Remove all the cargo")
  tab.click("Remove")
  expect tab.is_visible("The bay is empty.")
  tab.click("Add some cargo")
  expect tab.is_visible("There's no cargo yet. Add a container to begin.")
  tab.click("Crane sheets")
  expect tab.has_text(css("#sheet-1"), "The crane has nothing to do here.")

  tab.click("Plan")
  tab.click("Load the sample voyage")
  tab.click("Replace")
  expect tab.count(css("#sheet-1 td b")) == 21
}
