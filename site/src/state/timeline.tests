import test_tabs { becomes_true, css, open_tab, wait }
import ../steps { carry, extra_lifts, move_card, open_window, pile }

with test_tabs

test "stepping through a call takes the blockers off and puts them back" {
  tab = open_tab("/")
  expect tab.is_visible("7 to discharge, 4 in the way, 5 to load")
  expect tab.count(css(".tick")) == 20 and tab.count(css(".tick.extra")) == 8

  tab.click("Next lift")
  expect tab.is_visible("Rotterdam, lift 1 of 20")
  expect tab.is_visible("Lift off KTWU 2364 from stack 2, tier 4")
  expect pile(tab, 2) == "2075 2148 2291"

  tab.click("Lift 7")
  expect tab.texts(css(".call hgroup p")) == ["Put back KTWU 2291 in stack 2, tier 2"]
  expect pile(tab, 2) == "2075 2291" and tab.texts(css(".load b"))[1] == "43.5"
  expect tab.texts(css(".set-aside li")) == ["KTWU 2364", "KTWU 4205"]
  tab.click("Previous lift")
  expect pile(tab, 2) == "2075"
}

test "the voyage plays to its end, and can be played again" {
  set_time_limit(120s)
  tab = open_tab("/")
  tab.click("3× speed")
  tab.click("Play")
  wait(12s)
  expect tab.screen().contains("Le Havre, lift")
  expect becomes_true(1m, () => tab.is_visible("The voyage is over"))
  expect tab.is_visible("31 delivered, with 9 extra lifts")
  expect tab.count(css(".column .box")) == 0 and tab.is_disabled("Next lift")

  tab.click("Replay")
  tab.click("Pause")
  wait(5s)
  expect tab.is_visible("Hamburg, lift 1 of 21")
}

test "picking a card up stops the crane" {
  tab = open_tab("/")
  tab.click("Play")
  carry(tab, "KTWU 1253", "down")
  wait(5s)
  expect tab.is_visible("Leaving Rotterdam") and tab.is_visible("Play")
  tab.press("space")
  expect pile(tab, 1) == "1042 1253 1187"
}

test "a call can get shorter while its last lift is on show" {
  tab = open_tab("/")
  move_card(tab, "KTWU 6280", "down")
  tab.click("Undo")
  tab.click("Lift 20")
  tab.click("Redo")
  expect tab.is_visible("Rotterdam, lift 18 of 18")
}

test "the crane reaches for the slot that the container was in" {
  tab = open_tab("/")
  tab.resize(1440, 900)
  card = tab.bounding_box(css("[data-code='KTWU 2364']"))
  tab.click("Next lift")
  target = tab.bounding_box(css(".awaiting .box"))
  expect (card.x - target.x).abs() < 1.0 and (card.y - target.y).abs() < 1.0
}

test "stepping back from an arrival goes to the departure before it" {
  tab = open_tab("/")
  tab.press("j")
  expect tab.is_visible("Leaving Hamburg") and tab.is_visible("21 aboard, bound for Rotterdam")
  tab.press("j")
  expect tab.is_visible("Hamburg, lift 21 of 21")
}

test "K pauses, L only steps on the bay plan, and the keys undo and redo a suggestion" {
  set_time_limit(120s)
  tab = open_window(1440, 900)
  tab.press("k")
  tab.press("k")
  wait(10s)
  expect tab.is_visible("Rotterdam, lift 1 of 20")

  tab.click("Cargo")
  tab.press("l")
  tab.click("Bay plan")
  expect tab.is_visible("Rotterdam, lift 1 of 20")

  tab.click("Apply suggestion 1")
  tab.press("ctrl+z")
  expect extra_lifts(tab) == 9
  tab.press("ctrl+shift+z")
  expect extra_lifts(tab) == 6
}
