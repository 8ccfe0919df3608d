import test_tabs { BrowserTab, css, open_tab }
import ./rules/fixtures { dry, roomy_plan, under_way }
import ./rules/sample { sample_plan }
import ./steps { go_to_port, open_plan, open_window, pile }

with test_tabs

test "the page opens at the first port with blockers, and marks them" {
  tab = open_tab("/")
  expect tab.is_visible("Arriving at Rotterdam")
  expect pile(tab, 2) == "2075 2148 2291 2364"
  expect tab.texts(css(".blocking .code")) == ["KTWU 2364", "KTWU 2291", "KTWU 4205", "KTWU 6280"]
  expect tab.texts(css("#stack-4 .flag")) == ["Blocks RTM LEH", "Buried"]
  expect tab.texts(css(".rehandles"))
    == ["No extra lifts", "4 extra lifts", "3 extra lifts", "2 extra lifts", "No extra lifts"]
}

test "a card shows its weight, its ports and its need for power" {
  tab = open_tab("/")
  expect tab.texts(css("#stack-5 .trip")) == ["HAM→RTM", "HAM→LEH", "HAM→BIO"]
  expect tab.texts(css("#stack-5 .weight")) == ["13.0 t", "19.5 t", "26.5 t"]
  expect tab.count(css("#stack-5 .reefer")) == 1
  expect tab.count(css("[data-code='ICEU 5067'] .reefer")) == 1
  expect [1, 2, 3].map(stack => tab.count(css("#stack-{stack} .powered"))) == [0, 1, 2]
}

test "the gauges weigh the leg that's on show" {
  tab = open_tab("/")
  expect tab.texts(css(".load b")) == ["52.5", "78.5", "79.0", "78.0", "59.0", "49.5"]
  expect tab.is_visible("23.5 t heavy to port, within the 30.0 t allowed")

  tab.click("Departure")
  expect tab.texts(css(".load"))[1] == "66.0 of 100.0 t"
  expect tab.texts(css(".side-weight b")) == ["201.5 t", "157.0 t"]
  expect tab.is_visible("44.5 t heavy to port, over the 30.0 t allowed")

  // The ship also leaves Le Havre with 157 t to port, against 118 t.
  expect [1, 2, 3, 4, 5].map(port => tab.count(css("#port-{port} .lopsided"))) == [0, 1, 1, 0, 0]
}

test "the bars and the needle are drawn to scale" {
  tab = open_tab("/")
  tab.resize(1440, 900)
  filled = tab.bounding_boxes(css(".fill"))[0].width / tab.bounding_boxes(css(".bar"))[0].width
  expect (filled - 52.5 / 70.0).abs() < 0.01

  // The tube spans twice the tolerance on each side, and the bay is 23.5 t heavy to port.
  (tube, needle) = (tab.bounding_box(css(".tube")), tab.bounding_box(css(".needle")))
  along = (needle.x + needle.width / 2.0 - tube.x) / tube.width
  expect (along - (0.5 - 23.5 / 120.0)).abs() < 0.01
}

test "the ends of the route show the bay with cargo in it" {
  tab = open_tab("/")
  go_to_port(tab, 1)
  expect tab.is_visible("Leaving Hamburg")
  go_to_port(tab, 5)
  expect tab.is_visible("Arriving at Lisbon") and pile(tab, 5) == "5343 5479"
}

test "a card that blocks at three ports names the next, and counts the others" {
  tab = open_plan(roomy_plan([[dry("A", 0, 3), dry("B", 1, 2), dry("Top", 0, 4)]]))
  tab.click("Departure")
  expect tab.texts(css(".flag")) == ["Blocks BBB +2", "Loads beneath"]
  go_to_port(tab, 3)
  expect tab.texts(css(".flag")) == ["Blocks CCC +2"]
}

test "long port codes don't push the weight off a card" {
  tab = open_tab("/")
  tab.click("Route")
  tab.type("Code of port 1", "DEHAM")
  tab.type("Code of port 2", "NLRTM")
  tab.click("Save")
  tab.resize(390, 800)
  expect not tab.overflows_horizontally(css("[data-code='KTWU 2148']"))
}

test "every screen fits a phone" {
  tab = open_tab("/")
  tab.resize(390, 800)
  for name in ["Cargo", "Crane sheets", "Bay plan"] {
    tab.click(name)
    expect not tab.overflows_horizontally(css("html"))
  }
}

// The cargo list's rows turn into cards at 768 pixels.
const widths = [320, 390, 600, 768, 769, 900, 1024, 1440]

fn expect_apart(tab: BrowserTab, within: Str) {
  controls = tab.bounding_boxes(css("{within} :is(button, input, select):not([type=file])"))
  for at, control in controls {
    expect controls[..at].filter(other => other.overlaps(control)) == []
  }
}

test "no control lies over another, on any screen at any width" {
  set_time_limit(180s)
  tab = open_window(1440, 900, is_touch: each(true, false))
  for name in ["Cargo", "Crane sheets", "Bay plan", "Route", "Stacks"] {
    tab.click(name)
    is_dialog = name == "Route" or name == "Stacks"
    for width in widths {
      tab.resize(width, 900)
      expect_apart(tab, if is_dialog { ".form-dialog" } else { "body" })
    }

    if is_dialog { tab.click("Cancel") }
  }
}

test "every cargo row's buttons are whole at any width, however long its words are" {
  set_time_limit(180s)
  tab = open_window(1440, 900, is_touch: each(true, false))
  tab.click("Cargo")
  if each(false, true) {
    tab.click("Route")
    tab.type("Name of port 2", "Rotterdam Maasvlakte Container Terminal")
    tab.click("Save")
    tab.click("Edit ICEU 3011")
    tab.type("Number", "W".repeat(14))
    tab.click("Save")
    tab.click("Page 2")
  }

  for width in widths {
    tab.resize(width, 900)
    frame = tab.bounding_box(css(".cargo :has(> table)"))
    (left, right) = (max(frame.x, 0.0), min(frame.x + frame.width, F64(width)))
    buttons = tab.bounding_boxes(css("tbody button"))
    expect buttons.filter(it => it.x < left or it.x + it.width > right or it.width < 24.0) == []
  }
}

test "nothing panics under random use" {
  set_time_limit(180s)
  tab = open_tab("/")
  tab.click(each("Bay plan", "Cargo", "Crane sheets", "Route", "Stacks"))
  tab.run_random_steps(60)
}

test "nothing panics under random use once the ship has sailed" {
  set_time_limit(180s)
  tab = open_plan(under_way(sample_plan(), 2))
  tab.click(each("Bay plan", "Cargo"))
  tab.run_random_steps(60)
}
