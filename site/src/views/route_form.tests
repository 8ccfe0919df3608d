import test_tabs { BrowserTab, css, open_tab }
import ../rules/fixtures { dry, layout, left_hamburg, roomy_plan, unpowered }
import ../rules/plan { Plan }
import ../rules/sample { sample_plan }
import ../rules/stack { Rating }
import ../steps { extra_lifts, go_to_port, move_card, open_plan, saved_plan, wait_for_slide }

with test_tabs

fn open_route() -> BrowserTab {
  tab = open_tab("/")
  tab.click("Route")
  tab
}

test "cargo keeps its ports when a call is renamed, and another is put before it" {
  tab = open_route()
  tab.type("Code of port 5", "lx")
  tab.click("Add a port")
  expect tab.is_focused("Name of port 6")
  tab.click("Save")
  expect tab.is_visible("Give every port a name, and a code of up to 5 letters.")
  tab.type("Name of port 6", "Vigo")
  tab.type("Code of port 6", "VGO")
  move_card(tab, "Vigo", "up")
  tab.click("Save")
  expect tab.texts(css(".route .buoy")) == ["HAM", "RTM", "LEH", "BIO", "VGO", "LX"]
  expect tab.texts(css("[data-code='KTWU 1042'] .trip")) == ["HAM→LX"]

  go_to_port(tab, 6)
  tab.click("Undo")
  expect tab.is_visible("Arriving at Lisbon")
}

test "a port that has cargo can't be dropped" {
  tab = open_route()
  tab.click("Remove port 5")
  tab.click("Save")
  expect tab.is_visible(
    "KTWU 1042 goes from Hamburg to Lisbon, so the route needs both, in that order."
  )
}

test "a destination can't come before its loading port" {
  tab = open_route()
  move_card(tab, "Lisbon", "up")
  tab.click("Save")
  expect tab.is_visible(
    "KTWU 3663 goes from Bilbao to Lisbon, so the route needs both, in that order."
  )
}

test "two calls can't share a code" {
  tab = open_route()
  tab.type("Code of port 2", "ham")
  tab.click("Save")
  expect tab.is_visible("Two calls have the code HAM. Give a second visit a code of its own.")
}

fn type_port(tab: BrowserTab, number: Int, name: Str, code: Str) {
  tab.type("Name of port {number}", name)
  tab.type("Code of port {number}", code)
}

test "typing a port over another, which is still on the route, doesn't take its cargo" {
  tab = open_route()
  tab.click("Add a port")
  type_port(tab, 5, "Vigo", "VGO")
  type_port(tab, 6, "Lisbon", "LIS")
  tab.click("Save")
  expect tab.has_text(css(".form-dialog .alert"), "LIS has cargo")
  expect tab.texts(css("[data-code='KTWU 1042'] .trip")) == ["HAM→LIS"]
}

test "a port that's removed and added again keeps its cargo" {
  tab = open_route()
  tab.click("Remove port 5")
  tab.click("Add a port")
  type_port(tab, 5, "Lisboa", "LIS")
  tab.click("Save")
  expect tab.texts(css("#port-5 .name")) == ["Lisboa"]
  expect tab.texts(css("[data-code='KTWU 1042'] .trip")) == ["HAM→LIS"]
}

test "a closed call can be renamed but not moved, and the open ones can change places" {
  set_time_limit(120s)
  tab = open_plan(left_hamburg([dry("A", 0, 3, weight: 20.0), dry("B", 0, 2, weight: 20.0)]))
  tab.click("Route")
  move_card(tab, "Rotterdam", "up")
  tab.click("Save")
  expect tab.is_visible(
    "The ship has sailed from Hamburg, so it can't be moved or removed, and no call can go before it."
  )

  move_card(tab, "Rotterdam", "down")
  type_port(tab, 1, "Altenwerder", "CTA")
  move_card(tab, "Bilbao", "up")
  tab.click("Save")
  expect tab.texts(css(".route .buoy")) == ["CTA", "RTM", "BIO", "LEH"]
  expect layout(saved_plan(tab)) == "A B" and saved_plan(tab).rehandles_to_come() == 1
  expect tab.texts(css(".flag")) == ["Blocks BIO"]
}

test "a new order of calls sends later cargo to the quay, whichever was stowed first" {
  set_time_limit(120s)
  (a, c) = (dry("A", 0, 1, weight: 20.0), dry("C", 2, 3, weight: 20.0))
  tab = open_plan(left_hamburg(each([a, c], [c, a]), rating: Rating { ..unpowered, tiers: 1 }))
  tab.click("Route")
  move_card(tab, "Le Havre", "up")
  tab.click("Save")
  expect tab.is_visible("C no longer fitted, and went back to the quay.")
  expect layout(saved_plan(tab)) == "A | quay: C"
}

test "Save takes a port that's still held in the place where it's shown" {
  set_time_limit(120s)
  tab = open_route()
  tab.click("Add a port")
  type_port(tab, 6, "Antwerp", "ANR")
  tab.click("Move Antwerp")
  for _ in 0..4 { tab.press("up") }

  tab.click("Save")
  expect tab.texts(css(".route .name"))
    == ["Hamburg", "Antwerp", "Rotterdam", "Le Havre", "Bilbao", "Lisbon"]
  expect layout(saved_plan(tab)) == layout(sample_plan()) and extra_lifts(tab) == 9
  expect trips(saved_plan(tab)) == trips(sample_plan())
}

fn trips(plan: Plan) -> List<Text> {
  ports = plan.voyage.ports
  plan.cargo().map(it => "{it.code} {ports[it.from].code} {ports[it.to].code}")
}

test "Save refuses a held port's place as it would any other" {
  set_time_limit(120s)
  tab = open_route()
  tab.click("Move Le Havre")
  tab.press("up")
  tab.click("Save")
  expect tab.is_visible(
    "KTWU 2409 goes from Rotterdam to Le Havre, so the route needs both, in that order."
  )
  expect tab.value("Name of port 2") == "Le Havre"
  tab.click("Cancel")
  expect tab.is_disabled("Undo")
}

// The ports' names from the top of the dialog down, as they're drawn.
fn shown_order(tab: BrowserTab) -> List<Text> {
  wait_for_slide()
  fields = List.filled_by(tab.count(css(".port-fields")), at => "Name of port {at + 1}")
  fields.sorted_by(field => tab.bounding_box(field).y).map(field => tab.value(field))
}

type Saving = click | tap | enter

test "a route is saved in the order that's shown, whatever was last done to it" {
  set_time_limit(180s)
  saving = each(Saving.click, Saving.tap, Saving.enter)
  tab = open_plan(roomy_plan([[]]))

  // A capital is a click on that port's handle, and "name" is one on the ship's name.
  for script in [
    "C up", "A down down down down", "B down enter", "B down enter D up", "E up up escape",
    "A down tab", "C down name", "C down up", "B E", "D up name A down",
  ] {
    tab.click("Route")
    for step in script.words() {
      match step {
        "name" => tab.click("Ship and bay")
        "A" | "B" | "C" | "D" | "E" => tab.click("Move Port {step}")
        else => tab.press(step)
      }
    }

    shown = shown_order(tab)
    match saving {
      :click => tab.click("Save")
      :tap => tab.tap("Save")
      :enter => tab.press_in("Save", "enter")
    }

    expect tab.count(css(".form-dialog")) == 0 and tab.texts(css(".route .name")) == shown
  }
}

test "Escape puts a held port back, and Save then leaves it there" {
  tab = open_route()
  tab.click("Move Le Havre")
  tab.press("up")
  expect shown_order(tab)[1] == "Le Havre"
  tab.press("escape")
  expect shown_order(tab)[2] == "Le Havre"
  tab.click("Save")
  expect tab.count(css(".form-dialog")) == 0 and tab.is_disabled("Undo")
}
