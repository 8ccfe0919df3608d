import test_tabs { BrowserTab, css }
import ../rules/correcting { corrected }
import ../rules/fixtures { dry, layout, left_hamburg, short_unpowered_plan, unpowered }
import ../rules/plan { Plan }
import ../rules/sailing
import ../rules/stack { Rating }
import ../steps {
  extra_lifts, listing, move_card, notices, open_cargo, open_plan, open_window, pile, quay,
  saved_plan, search_for, sheet,
}

with test_tabs

test "a row has a container's particulars, its place and where it blocks" {
  tab = open_cargo()
  search_for(tab, "4205")
  expect tab.texts(css("tbody td"))[..7].join("|")
    == "KTWU 4205|20.0|Hamburg|Lisbon|Dry|Stack 4|Rotterdam, Le Havre"
}

test "a new container's mistakes are pointed out, and then it waits on the quay" {
  tab = open_cargo()
  tab.click("Add a container")
  tab.click("Save")
  expect tab.is_visible("Give the container a number of up to 14 characters.")
  tab.type("Number", " ktwu 1042")
  tab.click("Save")
  expect tab.is_visible("Give the container a weight.")
  tab.type("Gross weight in tonnes", "30.5")
  tab.type("Loading port", "Lisbon")
  tab.click("Save")
  expect tab.is_visible("The destination has to come after the loading port.")
  tab.type("Loading port", "Rotterdam")
  tab.click("Save")
  expect tab.is_visible("There's already a container KTWU 1042.")

  tab.type("Number", "new 1")
  tab.click("Refrigerated, needs power")
  tab.click("Save")
  tab.click("Bay plan")
  expect quay(tab)[0] == "NEW 1"
  expect tab.texts(css("[data-code='NEW 1'] :is(.trip, .weight)")) == ["RTM→LIS", "30.5 t"]
  expect tab.count(css("[data-code='NEW 1'] .reefer")) == 1
}

test "a container that turns out too heavy for its stack goes back to the quay" {
  tab = open_cargo()
  tab.click("Edit KTWU 1042")
  tab.type("Gross weight in tonnes", "40")
  tab.click("Save")
  expect tab.is_visible(
    "KTWU 1042 went back to the quay. Stack 1 would weigh 70.5 t leaving Hamburg, over its 70.0 t limit."
  )
}

test "a form that's abandoned changes nothing, and starts afresh" {
  tab = open_cargo()
  tab.click("Edit KTWU 1042")
  tab.type("Number", "HALF")
  tab.press("escape")
  tab.click("Add a container")
  expect tab.value("Number") == ""
  tab.click("Cancel")
  expect tab.is_disabled("Undo")
}

test "a removed container leaves no gap" {
  tab = open_cargo()
  tab.click("Remove KTWU 1187")
  tab.click("Bay plan")
  expect pile(tab, 1) == "1042 1253"
}

fn add_container(tab: BrowserTab, number: Str) {
  tab.click("Add a container")
  tab.type("Number", number)
  tab.type("Gross weight in tonnes", "10")
  tab.click("Save")
}

fn correct(tab: BrowserTab, code: Str, field: Str, typed: Str) {
  tab.click("Edit {code}")
  tab.type(field, typed)
  tab.click("Save")
}

test "another spelling of a container's number can't be added, or given to another" {
  tab = open_cargo()
  is_new = each(true, false)
  if is_new {
    add_container(tab, "KTWU1042")
  } else {
    correct(tab, "KTWU 1187", "Number", "KTWU 10 42")
  }

  expect tab.is_visible("There's already a container KTWU 1042.")
  tab.click("Cancel")
  expect tab.is_disabled("Undo")
}

test "a container can be respelled, and an extra zero makes another number" {
  tab = open_cargo()
  correct(tab, "KTWU 1042", "Number", "KTWU1042")
  add_container(tab, "KTWU 01042")
  expect tab.is_visible("KTWU 01042 is on the quay at Hamburg.")
  tab.click("Bay plan")
  expect pile(tab, 1) == "KTWU1042 1187 1253"
}

const pair_warning = "KTWU 1042 and KTWU1042 are one container. Remove or renumber one of them."

fn open_pair(second: Str = "KTWU1042") -> BrowserTab {
  open_plan(short_unpowered_plan([[dry("KTWU 1042", 0, 1)], [dry(second, 0, 1)]]))
}

test "a plan that was saved with one container twice can be worked on, but can't take a third" {
  set_time_limit(120s)
  tab = open_pair()
  move_card(tab, "KTWU1042", "left")
  move_card(tab, "KTWU 1042", "right")
  tab.click("Cargo")
  add_container(tab, "MSKU 7")
  add_container(tab, "KTWU-1042")
  expect tab.is_visible("There's already a container KTWU1042.")
  expect layout(saved_plan(tab)) == "KTWU1042 | KTWU 1042 | quay: MSKU 7"
}

test "either of a saved pair can be given a new weight" {
  set_time_limit(120s)
  second = each("KTWU1042", "ktwu 1042")
  tab = open_pair(second: second)
  tab.click("Cargo")
  correct(tab, "KTWU 1042", "Gross weight in tonnes", "11")
  correct(tab, second, "Gross weight in tonnes", "12")
  expect layout(saved_plan(tab)) == "KTWU 1042 | {second}"
  expect saved_plan(tab).cargo().map(it => "{it.weight}") == ["11.0", "12.0"]
}

test "a saved pair is warned of until one is removed or renumbered" {
  tab = open_pair()
  tab.click("Cargo")
  expect tab.texts(css(".repeat")) == [pair_warning]
  is_removed = each(true, false)
  if is_removed { tab.click("Remove KTWU 1042") } else { correct(tab, "KTWU1042", "Number", "X") }
  expect tab.count(css(".repeat")) == 0
}

test "a late booking can't load at a closed call, and may be stowed beneath what's shipped" {
  set_time_limit(120s)
  rating = Rating { ..unpowered, sockets: 1 }
  tab = open_plan(left_hamburg([dry("A", 0, 2, weight: 20.0)], rating: rating))
  tab.click("Cargo")
  tab.click("Add a container")
  expect tab.value("Loading port") == "1"
  tab.type("Number", "R")
  tab.type("Gross weight in tonnes", "25")
  tab.type("Destination", "Le Havre")
  tab.click("Refrigerated, needs power")
  tab.type("Loading port", "Hamburg")
  tab.click("Save")
  expect tab.is_visible("R can't load at Hamburg, since the ship has sailed from there.")

  tab.type("Loading port", "Rotterdam")
  tab.click("Save")
  tab.click("Bay plan")
  tab.click("Stow the rest for me")
  expect pile(tab, 1) == "R A" and saved_plan(tab).rehandles_to_come() == 1
  tab.click("Crane sheets")
  lifts = [1, 2].map(call => sheet(tab, call).map(it => "{it.move} {it.code} {it.tier}"))
  expect lifts[0] == ["Load A 1"]
  expect lifts[1] == ["Lift off A 1", "Load R 1", "Put back A 2"]
}

test "later cargo can't be corrected to load at a closed call" {
  tab = open_plan(left_hamburg([dry("B", 1, 2)]))
  tab.click("Cargo")
  correct(tab, "B", "Loading port", "Hamburg")
  expect tab.is_visible("B can't load at Hamburg, since the ship has sailed from there.")
}

fn tight_stack() -> Plan {
  left_hamburg(
    [
      dry("A", 0, 1, weight: 25.0),
      dry("B", 0, 2),
      dry("C", 1, 2, weight: 30.0),
      dry("D", 1, 2, weight: 5.0),
    ],
    rating: Rating { ..unpowered, limit: 50.0 },
  )
}

test "a shipped container can't be given a new weight or number, nor be respelled" {
  set_time_limit(120s)
  tab = open_plan(tight_stack())
  tab.click("Cargo")
  for (field, typed) in [("Gross weight in tonnes", "24"), ("Number", "Z"), ("Number", "A-")] {
    correct(tab, "A", field, typed)
    expect tab.is_visible("A was loaded at Hamburg. To make this correction, reopen Hamburg.")
    tab.click("Cancel")
  }

  expect tab.is_disabled("Undo")
}

test "a shipped container with a new destination keeps its place, and later cargo makes room" {
  set_time_limit(120s)
  expect tight_stack().rehandles_to_come() == 1
  tab = open_plan(tight_stack())
  tab.click("Cargo")
  correct(tab, "A", "Destination", "Bilbao")
  expect tab.is_visible("C no longer fitted, and went back to the quay.")
  tab.click("Bay plan")
  tab.click("Departure")
  expect tab.is_visible("Leaving Rotterdam") and pile(tab, 1) == "A B D" and quay(tab) == ["C"]
  expect saved_plan(tab).rehandles() == 0
}

test "a shipped container can't be sent to a closed call, and the calls to reopen are named" {
  set_time_limit(120s)
  sent = corrected(tight_stack(), "A", dry("A", 0, 3, weight: 25.0)).plan
  tab = open_plan(sailing.sailed(manifest.removed(sent, "C")))
  tab.click("Cargo")
  correct(tab, "B", "Destination", "Rotterdam")
  expect tab.is_visible("B was loaded at Hamburg. To make this correction, reopen Rotterdam.")
  tab.type("Gross weight in tonnes", "11")
  tab.click("Save")
  expect tab.is_visible(
    "B was loaded at Hamburg. To make this correction, reopen Rotterdam, then Hamburg."
  )
}

test "a shipped container that a file spelled in small letters can be given a new destination" {
  tab = open_plan(left_hamburg([dry("ktwu 1", 0, 1)]))
  tab.click("Cargo")
  correct(tab, "ktwu 1", "Destination", "Bilbao")
  expect saved_plan(tab).cargo() == [dry("ktwu 1", 0, 3)]
}

fn open_cargo_after_hamburg() -> BrowserTab {
  tab = open_window(1440, 900)
  tab.click("Sailed from Hamburg")
  tab.click("Cargo")
  tab
}

test "under way, later cargo stays up to its stack's limit, and past that goes with the reason" {
  set_time_limit(120s)
  tab = open_cargo_after_hamburg()
  correct(tab, "KTWU 1316", "Gross weight in tonnes", "36")
  expect listing(tab, "KTWU 1316") == "KTWU 1316 36.0 Stack 1" and notices(tab) == []

  correct(tab, "KTWU 1316", "Gross weight in tonnes", "36.1")
  expect tab.is_visible(
    "KTWU 1316 went back to the quay. Stack 1 would weigh 70.1 t leaving Le Havre, over its 70.0 t limit."
  )
  expect listing(tab, "KTWU 1316") == "KTWU 1316 36.1 Quay" and notices(tab).size == 1
}

test "under way, a new container can't take a shipped one's number, and loads at the next call" {
  set_time_limit(120s)
  tab = open_cargo_after_hamburg()
  add_container(tab, "ktwu-1042")
  expect tab.texts(css(".form-dialog .alert")) == ["There's already a container KTWU 1042."]

  tab.type("Number", "new 1")
  tab.click("Save")
  expect tab.is_visible("NEW 1 is on the quay at Rotterdam.")
  expect saved_plan(tab).quay.last() == dry("NEW 1", 1, 4) and saved_plan(tab).cargo().size == 35
}

test "two shipped containers are sent further, and the second leaves no room for later cargo" {
  set_time_limit(120s)
  tab = open_cargo_after_hamburg()
  correct(tab, "KTWU 3230", "Destination", "Lisbon")
  expect notices(tab) == []
  correct(tab, "KTWU 3382", "Destination", "Lisbon")
  expect tab.is_visible("KTWU 3598 no longer fitted, and went back to the quay.")

  tab.click("Bay plan")
  tab.click("Departure")
  expect tab.is_visible("Leaving Rotterdam") and pile(tab, 3) == "3011 3126 3230 3382 3457"
  expect extra_lifts(tab) == 11
}

test "a tap anywhere on a pencil edits its container, and one on the bin removes it" {
  set_time_limit(120s)
  tab = open_window(each(320, 390, 768), 800, is_touch: true)
  tab.click("Cargo")
  pencil = tab.bounding_box("Edit ICEU 3011")
  for x in [pencil.width / 2.0 + 5.0, 2.0, pencil.width - 2.0] {
    tab.finger_down("Edit ICEU 3011", x, pencil.height / 2.0)
    tab.finger_up()
    expect tab.texts(css(".form-dialog h2")) == ["Edit ICEU 3011"]
    tab.click("Cancel")
  }

  expect tab.is_visible("1–25 of 34")
  tab.tap("Remove ICEU 3011")
  expect tab.is_visible("Removed ICEU 3011. Undo brings it back.") and tab.is_visible("1–25 of 33")
}
