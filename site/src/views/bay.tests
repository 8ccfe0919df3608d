import test_tabs { css }
import ../steps { Way, extra_lifts, open_window, pick_up, pile, put_in_slot, quay }

with test_tabs

test "a card from the quay lands in the empty slot that's chosen" {
  way = each(Way.click, Way.tap, Way.drag)
  tab = open_window(1440, 900, is_touch: way is :tap)
  pick_up(tab, way, "KTWU 7061")
  put_in_slot(tab, way, 1, 4)
  expect tab.is_visible("Leaving Rotterdam") and pile(tab, 1) == "1042 1187 1253 7061"
  expect extra_lifts(tab) == "11" and tab.texts(css("#port-2 .rehandles")) == ["4 extra lifts"]

  tab.click("Undo")
  expect quay(tab).has("KTWU 7061") and tab.is_disabled("Undo")
}

test "a click on any empty slot above a reefer leaves it its power" {
  tab = open_window(1440, 900)
  pick_up(tab, :click, "KTWU 3382")
  put_in_slot(tab, :click, 5, each(4, 5))
  expect pile(tab, 5) == "5067 5192 5218 3382" and extra_lifts(tab) == "9"
}

test "a reefer that's clicked into an empty slot with no power is refused" {
  tab = open_window(1440, 900)
  pick_up(tab, :click, "ICEU 7114")
  put_in_slot(tab, :click, 2, 5)
  expect tab.is_visible("Not moved. Stack 2 would have no power for ICEU 7114 leaving Rotterdam.")
  expect tab.is_disabled("Undo")
}
