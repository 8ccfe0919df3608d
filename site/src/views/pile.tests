import test_tabs { BoundingBox, BrowserTab, css, wait }
import ../steps { carry, open_window, pick_up, pile, slot, slot_point }

with test_tabs

fn held(tab: BrowserTab) -> BoundingBox { tab.bounding_box(css(".lifted")) }
fn gap(tab: BrowserTab) -> BoundingBox { tab.bounding_box(css(".sortable-gap")) }

fn is_at(box: BoundingBox, x: F64, y: F64) -> Bool {
  (box.x - x).abs() < 1.0 and (box.y - y).abs() < 1.0
}

fn covers(box: BoundingBox, other: BoundingBox) -> Bool { is_at(box, other.x, other.y) }

fn scroll_page(tab: BrowserTab, pixels: F64) {
  top = tab.bounding_box(css(".hull")).y
  tab.scroll_by(css("#stack-1"), 0.0, pixels)
  wait(300ms)
  expect tab.bounding_box(css(".hull")).y == top - pixels
}

test "on a page that's scrolled, a dragged card is under the pointer and lands there" {
  set_time_limit(120s)
  tab = open_window(1366, 650)
  scroll_page(tab, 150.0)
  pick_up(tab, :drag, "KTWU 3382")

  // That took the card 30 pixels in from its top left corner.
  tab.point_at(css("#stack-6"), 30.0, slot_point(tab, 6, 4).1)
  wait(300ms)
  expect covers(held(tab), slot(tab, 6, 4)) and covers(gap(tab), slot(tab, 6, 4))
  tab.pointer_up()
  expect pile(tab, 6) == "6023 6154 6280 3382"
}

test "on a page that's scrolled, a card that's moved by the keys is at its gap" {
  set_time_limit(120s)
  tab = open_window(1366, 650)
  scroll_page(tab, 150.0)
  carry(tab, "KTWU 6280", "left")
  wait(300ms)
  expect covers(held(tab), slot(tab, 5, 4)) and covers(gap(tab), slot(tab, 5, 4))
}

fn scroll(tab: BrowserTab, right: F64, down: F64) {
  tab.scroll_by(css(".harbor"), right, 0.0)
  tab.scroll_by(css(".harbor"), 0.0, down)
  wait(300ms)
}

test "however the page and the bay are scrolled, a card stays under the finger that drags it" {
  set_time_limit(120s)
  tab = open_window(390, 700, is_touch: true)
  start = tab.bounding_box(css("#stack-4"))
  (right, down) = each((260.0, 0.0), (260.0, 200.0), (300.0, 320.0))
  scroll(tab, right, down)
  expect is_at(tab.bounding_box(css("#stack-4")), start.x - right, start.y - down)

  tab.finger_down(css("li:has([data-code='KTWU 3382'])"), 80.0, 30.0)
  wait(600ms)
  for (stack, tier) in [(3, 3), (4, 4), (4, 5)] {
    tab.finger_move(css("#stack-{stack}"), 80.0, slot_point(tab, stack, tier).1)
    wait(300ms)
    expect covers(held(tab), slot(tab, stack, tier)) and covers(gap(tab), slot(tab, stack, tier))
  }

  tab.finger_up()
  expect pile(tab, 4) == "4084 4139 4205 4371 3382"
}

test "a card that's moved by the keys stays at its gap, while they or the wheel scroll the page" {
  set_time_limit(120s)
  (width, height) = each((1366, 650), (800, 500), (390, 700))
  tab = open_window(width, height)
  carry(tab, "KTWU 1253", "")
  for keys in ["right down down", "right right right right", "right", "left up up"] {
    for key in keys.words() { tab.press(key) }

    wait(300ms)
    expect covers(held(tab), gap(tab))
    scroll(tab, -40.0, 60.0)
    expect covers(held(tab), gap(tab))
  }
}
