// Picking a card up, holding it and putting it down, in each way that a planner can. What a drop
// then does to the plan is in dragging.tests.
import test_tabs { BoundingBox, BrowserTab, css, open_tab, wait }
import ../rules/fixtures { dry, rated_plan, roomy_plan, unpowered }
import ../rules/plan { Plan }
import ../rules/stack { Rating }
import ../steps {
  carry, extra_lifts, go_to_port, move_card, open_plan, open_window, pile, quay, save_elsewhere,
  saved_plan, wait_for_slide,
}

with test_tabs

// A finger has to rest on a card to lift it, since one that moves at once is scrolling.
const time_to_lift = 600ms

pub table Way | is_touch: Bool {
  keys        | false
  click       | false
  drag        | false
  tap         | true
  long_press  | true
}

pub fn pick_up(tab: BrowserTab, way: Way, code: Str) {
  match way {
    :keys => carry(tab, code, "")
    :click => {
      tab.point_at("Move {code}", 30.0, 30.0)
      click_where_it_is(tab)
    }
    :drag => {
      tab.point_at("Move {code}", 30.0, 30.0)
      tab.pointer_down()
      tab.point_at("Move {code}", 38.0, 30.0)
    }
    :tap => tab.tap("Move {code}")
    :long_press => {
      tab.finger_down(css("li:has([data-code='{code}'])"), 80.0, 30.0)
      wait(time_to_lift)
    }
  }
}

fn click_where_it_is(tab: BrowserTab) {
  tab.pointer_down()
  tab.pointer_up()
}

// Puts the held card down with no move of the pointer, the finger or the gap.
fn put_down(tab: BrowserTab, way: Way) {
  match way {
    :keys => tab.press("space")
    :click => {
      wait_for_slide()
      click_where_it_is(tab)
      wait_for_slide()
    }
    :drag => tab.pointer_up()
    :tap => tab.tap(css(".lifted .sortable-handle"))
    :long_press => tab.finger_up()
  }
}

fn slot(tab: BrowserTab, stack: Int, tier: Int) -> BoundingBox {
  tab.bounding_boxes(css("#stack-{stack} .slot")).reversed()[tier - 1]
}

// A point in a stack's column, which is `rise` pixels above the middle of a slot.
pub fn slot_point(tab: BrowserTab, stack: Int, tier: Int, rise: F64 = 0.0) -> (F64, F64) {
  box = slot(tab, stack, tier)
  top = box.y - tab.bounding_box(css("#stack-{stack}")).y
  (box.width / 2.0, top + box.height / 2.0 - rise)
}

pub fn put_in_slot(tab: BrowserTab, way: Way, stack: Int, tier: Int, rise: F64 = 0.0) {
  require way is :click | :drag | :tap

  wait_for_slide()
  (x, y) = slot_point(tab, stack, tier, rise: rise)
  if way is :tap {
    tab.finger_down(css("#stack-{stack}"), x, y)
    return tab.finger_up()
  }

  tab.point_at(css("#stack-{stack}"), x, y)
  if way is :click { tab.pointer_down() }
  tab.pointer_up()
}

test "a click picks a card up for the arrow keys, as the legend says" {
  tab = open_tab("/")
  tab.click("Move KTWU 6280")
  tab.press("down")
  tab.press("enter")
  expect pile(tab, 6) == "6023 6280 6154"
}

test "a finger moves a card, unless its touch is canceled" {
  is_canceled = each(false, true)
  tab = open_window(390, 900, is_touch: true)
  tab.finger_down("Move KTWU 1253", 10.0, 8.0)
  wait(time_to_lift)
  for y in [380.0, 400.0, 410.0] {
    tab.finger_move(css("#stack-1"), 90.0, y)
    wait(50ms)
  }

  if is_canceled { tab.cancel_touch() } else { tab.finger_up() }
  expect pile(tab, 1) == if is_canceled { "1042 1187 1253" } else { "1253 1042 1187" }
}

test "a card from the quay lands in the empty slot that's chosen" {
  set_time_limit(120s)
  way = each(Way.click, Way.tap, Way.drag)
  tab = open_window(1440, 900, is_touch: way.is_touch)
  pick_up(tab, way, "KTWU 7061")
  put_in_slot(tab, way, 1, 4)
  expect tab.is_visible("Leaving Rotterdam") and pile(tab, 1) == "1042 1187 1253 7061"
  expect extra_lifts(tab) == 11 and tab.texts(css("#port-2 .rehandles")) == ["4 extra lifts"]

  tab.click("Undo")
  expect quay(tab).has("KTWU 7061") and tab.is_disabled("Undo")
}

test "a click on any empty slot above a reefer leaves it its power" {
  set_time_limit(120s)
  tab = open_window(1440, 900)
  pick_up(tab, :click, "KTWU 3382")
  put_in_slot(tab, :click, 5, each(4, 5))
  expect pile(tab, 5) == "5067 5192 5218 3382" and extra_lifts(tab) == 9
}

test "a reefer that's clicked into an empty slot with no power is refused" {
  set_time_limit(120s)
  tab = open_window(1440, 900)
  pick_up(tab, :click, "ICEU 7114")
  put_in_slot(tab, :click, 2, 5)
  expect tab.is_visible("Not moved. Stack 2 would have no power for ICEU 7114 leaving Rotterdam.")
  expect tab.is_disabled("Undo")
}

// Stack 3 is empty, and stack 4 can't take any more weight.
const small_bay: List<List<Text>> = [["A", "B", "C"], ["D"], [], ["Heavy"]]

fn open_small_bay(way: Way) -> BrowserTab {
  orders = small_bay.map(codes => {
    codes.map(code => dry(code, 0, 1, weight: if code == "Heavy" { 45.0 } else { 10.0 }))
  })

  rating = Rating { ..unpowered, limit: 50.0 }
  tab = open_window(1440, 900, is_touch: way.is_touch)
  save_elsewhere(tab, rated_plan(orders, rating, quay: [dry("Q", 0, 1)]))
  tab.reload()
  tab
}

// Checks that the card is now in this place, counted from 0, and that no other has moved. Then it
// takes the move back.
fn expect_landed(tab: BrowserTab, code: Str, stack: Int, place: Int) {
  var expected = small_bay.map(codes => codes.filter(other => other != code))
  expected[stack - 1].insert(place, code)
  if stack == 4 {
    expect tab.texts(css(".toast")).any(it => it.starts_with("Not moved. Stack 4 would weigh 55.0"))
    expected = small_bay
  }

  expect [1, 2, 3, 4].map(number => pile(tab, number)) == expected.map(codes => codes.join(" "))
  expect tab.count(css(".lifted")) == 0 and tab.is_disabled("Undo") == (expected == small_bay)
  if expected != small_bay { tab.click("Undo") }
  wait_for_slide()
}

test "any card that's put in any empty slot lands on top of that stack, or is refused" {
  set_time_limit(180s)
  (way, code) = (each(Way.click, Way.tap, Way.drag), each("A", "C", "Q"))
  tab = open_small_bay(way)
  for at, codes in small_bay {
    for tier in [codes.size + 1, 5] {
      pick_up(tab, way, code)
      put_in_slot(tab, way, at + 1, tier)
      expect_landed(tab, code, at + 1, codes.count(other => other != code))
    }
  }
}

test "a click on an empty slot decides, wherever the keys had taken the card" {
  set_time_limit(180s)
  code = each("B", "C")
  tab = open_small_bay(:click)
  for keys in ["up", "down", "right", "right up", "right right"] {
    for stack in 1..=2 {
      pick_up(tab, :click, code)
      for key in keys.words() { tab.press(key) }

      put_in_slot(tab, :click, stack, 5)
      expect_landed(tab, code, stack, small_bay[stack - 1].count(other => other != code))
    }
  }
}

// The crack between two slots is 30 to 33 pixels above the lower one's middle.
test "a click on a card in another stack, or just above it, puts the held card on top of it" {
  set_time_limit(180s)
  tab = open_small_bay(:click)
  for tier in 1..=3 {
    for rise in [-25.0, 25.0, 31.0] {
      pick_up(tab, :click, "D")
      put_in_slot(tab, :click, 1, tier, rise: rise)
      expect_landed(tab, "D", 1, tier)
    }
  }
}

test "the bay stays in sight when a card is tapped from the quay into a wider stack" {
  set_time_limit(120s)
  tab = open_small_bay(:tap)
  before = tab.bounding_box(css("#stack-1"))
  pick_up(tab, :tap, "Q")
  put_in_slot(tab, :tap, 1, 4)
  expect tab.bounding_box(css("#stack-1")) == before
}

test "a click on a card in the held one's own stack gives it that card's tier" {
  set_time_limit(120s)
  (held, tier, stack, lifts) =
    each(("KTWU 2364", 2, "2075 2364 2148 2291", 9), ("KTWU 2148", 4, "2075 2291 2364 2148", 7))
  tab = open_window(1440, 900)
  pick_up(tab, :click, held)
  put_in_slot(tab, :click, 2, tier)
  expect tab.is_visible("Arriving at Rotterdam") and pile(tab, 2) == stack
  expect extra_lifts(tab) == lifts
}

test "a card that's clicked partway through a call, and put straight down, stays" {
  set_time_limit(120s)
  tab = open_tab("/")
  tab.resize(1440, 900)
  for _ in 0..9 { tab.click("Next lift") }

  tab.click("Move KTWU 2291")
  expect tab.texts(css(".drop-verdict")) == ["Choose a place for KTWU 2291. Escape puts it down."]
  if each(true, false) { tab.click("Move KTWU 2291") } else { tab.press("enter") }
  expect tab.is_visible("Leaving Rotterdam") and pile(tab, 2) == "2075 2291 2364 2409"
  expect tab.count(css(".lifted")) == 0 and extra_lifts(tab) == 9 and tab.is_disabled("Undo")
}

test "Space twice, partway through a call, leaves a card beneath what's still to be loaded" {
  set_time_limit(120s)
  tab = open_tab("/")
  for _ in 0..12 { tab.click("Next lift") }

  move_card(tab, "KTWU 4205", "")
  expect pile(tab, 4) == "4084 4205 4426" and tab.is_disabled("Undo")
}

// At the second port, Covers and Blocks are lifted off and put back a tier lower.
fn every_kind_of_lift() -> Plan {
  order = [
    dry("Stays", 0, 2), dry("Leaves", 0, 1), dry("Blocks", 0, 2), dry("Covers", 0, 2),
    dry("Joins", 1, 2),
  ]
  roomy_plan([order, []], quay: [dry("Missed", 0, 1), dry("Waits", 1, 2)])
}

test "any card that's picked up and put down unmoved changes nothing, at any point in a call" {
  set_time_limit(180s)
  way = each(Way.all)
  tab = open_window(1440, 900, is_touch: way.is_touch)
  save_elsewhere(tab, every_kind_of_lift())
  for point in ["Arrival"] + List.filled_by(6, at => "Lift {at + 1}") + ["Departure"] {
    tab.click(point)
    for code in tab.texts(css(".pile .code")) {
      tab.click(point)
      wait_for_slide()
      pick_up(tab, way, code)
      expect tab.count(css(".lifted")) == 1
      put_down(tab, way)
      expect tab.count(css(".lifted, .toast")) == 0 and tab.is_disabled("Undo")
    }
  }
}

test "a held card that hasn't been moved keeps its place while the bay changes round it" {
  set_time_limit(180s)
  tab = open_plan(roomy_plan([[dry("A", 0, 2), dry("B", 1, 2), dry("C", 1, 2)], [dry("D", 0, 2)]]))
  go_to_port(tab, 2)
  move_card(tab, "D", "left up")
  expect pile(tab, 1) == "A D"

  // These step the voyage on, step it back, and undo that move.
  carry(tab, "A", "")
  keys = each("l l l l l", "l j", "ctrl+z")
  for key in keys.words() {
    tab.press(key)
    expect tab.texts(css(".drop-verdict")) == ["Choose a place for A. Escape puts it down."]
  }

  before = saved_plan(tab)
  tab.press("space")
  expect saved_plan(tab) == before and tab.count(css(".lifted, .toast")) == 0
}

fn held(tab: BrowserTab) -> BoundingBox { tab.bounding_box(css(".lifted")) }
fn gap(tab: BrowserTab) -> BoundingBox { tab.bounding_box(css(".sortable-gap")) }

fn is_at(box: BoundingBox, x: F64, y: F64) -> Bool {
  (box.x - x).abs() < 1.0 and (box.y - y).abs() < 1.0
}

fn covers(box: BoundingBox, other: BoundingBox) -> Bool { is_at(box, other.x, other.y) }

fn scroll_page(tab: BrowserTab, pixels: F64) {
  top = tab.bounding_box(css(".hull")).y
  tab.scroll_by(css("#stack-1"), 0.0, pixels)
  wait_for_slide()
  expect tab.bounding_box(css(".hull")).y == top - pixels
}

test "on a page that's scrolled, a dragged card is under the pointer and lands there" {
  set_time_limit(120s)
  tab = open_window(1366, 650)
  scroll_page(tab, 150.0)
  pick_up(tab, :drag, "KTWU 3382")
  wait_for_slide()

  // That took the card 30 pixels in from its top left corner.
  tab.point_at(css("#stack-6"), 30.0, slot_point(tab, 6, 4).1)
  wait_for_slide()
  expect covers(held(tab), slot(tab, 6, 4)) and covers(gap(tab), slot(tab, 6, 4))
  tab.pointer_up()
  expect pile(tab, 6) == "6023 6154 6280 3382"
}

test "on a page that's scrolled, a card that's moved by the keys is at its gap" {
  set_time_limit(120s)
  tab = open_window(1366, 650)
  scroll_page(tab, 150.0)
  carry(tab, "KTWU 6280", "left")
  wait_for_slide()
  expect covers(held(tab), slot(tab, 5, 4)) and covers(gap(tab), slot(tab, 5, 4))
}

fn scroll(tab: BrowserTab, right: F64, down: F64) {
  tab.scroll_by(css(".harbor"), right, 0.0)
  tab.scroll_by(css(".harbor"), 0.0, down)
  wait_for_slide()
}

test "however the page and the bay are scrolled, a card stays under the finger that drags it" {
  set_time_limit(120s)
  tab = open_window(390, 700, is_touch: true)
  start = tab.bounding_box(css("#stack-4"))
  (right, down) = each((260.0, 0.0), (260.0, 200.0), (300.0, 320.0))
  scroll(tab, right, down)
  expect is_at(tab.bounding_box(css("#stack-4")), start.x - right, start.y - down)

  pick_up(tab, :long_press, "KTWU 3382")
  for (stack, tier) in [(3, 3), (4, 4), (4, 5)] {
    tab.finger_move(css("#stack-{stack}"), 80.0, slot_point(tab, stack, tier).1)
    wait_for_slide()
    expect covers(held(tab), slot(tab, stack, tier)) and covers(gap(tab), slot(tab, stack, tier))
  }

  tab.finger_up()
  expect pile(tab, 4) == "4084 4139 4205 4371 3382"
}

test "a card that's moved by the keys stays at its gap, while they or the wheel scroll the page" {
  set_time_limit(120s)
  (width, height) = each((1366, 650), (800, 500), (390, 700))
  tab = open_window(width, height)
  carry(tab, "KTWU 1253", "")
  for keys in ["right down down", "right right right right", "right", "left up up"] {
    for key in keys.words() { tab.press(key) }

    wait_for_slide()
    expect covers(held(tab), gap(tab))
    scroll(tab, -40.0, 60.0)
    expect covers(held(tab), gap(tab))
  }
}
