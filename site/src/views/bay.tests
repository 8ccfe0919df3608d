import test_tabs { BrowserTab, css, wait }
import ../rules/fixtures { dry, plan_of, unpowered }
import ../rules/stack { Rating }
import ../steps { Way, extra_lifts, open_window, pick_up, pile, put_in_slot, quay, save_elsewhere }

with test_tabs

test "a card from the quay lands in the empty slot that's chosen" {
  set_time_limit(120s)
  way = each(Way.click, Way.tap, Way.drag)
  tab = open_window(1440, 900, is_touch: way is :tap)
  pick_up(tab, way, "KTWU 7061")
  put_in_slot(tab, way, 1, 4)
  expect tab.is_visible("Leaving Rotterdam") and pile(tab, 1) == "1042 1187 1253 7061"
  expect extra_lifts(tab) == "11" and tab.texts(css("#port-2 .rehandles")) == ["4 extra lifts"]

  tab.click("Undo")
  expect quay(tab).has("KTWU 7061") and tab.is_disabled("Undo")
}

test "a click on any empty slot above a reefer leaves it its power" {
  set_time_limit(120s)
  tab = open_window(1440, 900)
  pick_up(tab, :click, "KTWU 3382")
  put_in_slot(tab, :click, 5, each(4, 5))
  expect pile(tab, 5) == "5067 5192 5218 3382" and extra_lifts(tab) == "9"
}

test "a reefer that's clicked into an empty slot with no power is refused" {
  set_time_limit(120s)
  tab = open_window(1440, 900)
  pick_up(tab, :click, "ICEU 7114")
  put_in_slot(tab, :click, 2, 5)
  expect tab.is_visible("Not moved. Stack 2 would have no power for ICEU 7114 leaving Rotterdam.")
  expect tab.is_disabled("Undo")
}

// Stack 3 is empty, and stack 4 can't take any more weight.
const small_bay: List<List<Text>> = [["A", "B", "C"], ["D"], [], ["Heavy"]]

fn open_small_bay(way: Way) -> BrowserTab {
  orders = small_bay.map(codes => {
    codes.map(code => dry(code, 0, 1, weight: if code == "Heavy" { 45.0 } else { 10.0 }))
  })

  rating = Rating { ..unpowered, limit: 50.0 }
  tab = open_window(1440, 900, is_touch: way is :tap)
  save_elsewhere(tab, plan_of(orders, quay: [dry("Q", 0, 1)], rating: rating))
  tab.reload()
  tab
}

// Checks that the card is now in this place, counted from 0, and that no other has moved. Then it
// takes the move back.
fn expect_landed(tab: BrowserTab, code: Str, stack: Int, place: Int) {
  var expected = small_bay.map(codes => codes.filter(other => other != code))
  expected[stack - 1].insert(place, code)
  if stack == 4 {
    expect tab.texts(css(".toast")).any(it => it.starts_with("Not moved. Stack 4 would weigh 55.0"))
    expected = small_bay
  }

  expect [1, 2, 3, 4].map(number => pile(tab, number)) == expected.map(codes => codes.join(" "))
  expect tab.count(css(".lifted")) == 0 and tab.is_disabled("Undo") == (expected == small_bay)
  if expected != small_bay { tab.click("Undo") }
  wait(300ms)
}

test "any card that's put in any empty slot lands on top of that stack, or is refused" {
  set_time_limit(180s)
  (way, code) = (each(Way.click, Way.tap, Way.drag), each("A", "C", "Q"))
  tab = open_small_bay(way)
  for at, codes in small_bay {
    for tier in [codes.size + 1, 5] {
      pick_up(tab, way, code)
      put_in_slot(tab, way, at + 1, tier)
      expect_landed(tab, code, at + 1, codes.count(other => other != code))
    }
  }
}

test "a click on an empty slot decides, wherever the keys had taken the card" {
  set_time_limit(180s)
  code = each("B", "C")
  tab = open_small_bay(:click)
  for keys in ["up", "down", "right", "right up", "right right"] {
    for stack in 1..=2 {
      pick_up(tab, :click, code)
      for key in keys.words() { tab.press(key) }

      wait(300ms)
      put_in_slot(tab, :click, stack, 5)
      expect_landed(tab, code, stack, small_bay[stack - 1].count(other => other != code))
    }
  }
}

// The crack between two slots is 30 to 33 pixels above the lower one's middle.
test "a click on a card in another stack, or just above it, puts the held card on top of it" {
  set_time_limit(180s)
  tab = open_small_bay(:click)
  for tier in 1..=3 {
    for rise in [-25.0, 25.0, 31.0] {
      pick_up(tab, :click, "D")
      put_in_slot(tab, :click, 1, tier, rise: rise)
      expect_landed(tab, "D", 1, tier)
    }
  }
}

test "the bay stays in sight when a card is tapped from the quay into a wider stack" {
  set_time_limit(120s)
  tab = open_small_bay(:tap)
  before = tab.bounding_box(css("#stack-1"))
  pick_up(tab, :tap, "Q")
  put_in_slot(tab, :tap, 1, 4)
  expect tab.bounding_box(css("#stack-1")) == before
}

test "a click on a card in the held one's own stack gives it that card's tier" {
  set_time_limit(120s)
  (held, tier, stack, lifts) =
    each(("KTWU 2364", 2, "2075 2364 2148 2291", "9"), ("KTWU 2148", 4, "2075 2291 2364 2148", "7"))
  tab = open_window(1440, 900)
  pick_up(tab, :click, held)
  put_in_slot(tab, :click, 2, tier)
  expect tab.is_visible("Arriving at Rotterdam") and pile(tab, 2) == stack
  expect extra_lifts(tab) == lifts
}
