import test_tabs { BrowserTab, css, open_tab }
import ../steps { pile, quay }

with test_tabs

fn open_cargo() -> BrowserTab {
  tab = open_tab("/")
  tab.click("Cargo")
  tab
}

test "a row has a container's particulars, its place and where it blocks" {
  tab = open_cargo()
  tab.type(css("input[type=search]"), "4205")
  tab.press("enter")
  expect tab.texts(css("tbody td"))[..7].join("|")
    == "KTWU 4205|20.0|Hamburg|Lisbon|Dry|Stack 4|Rotterdam, Le Havre"
}

test "a new container's mistakes are pointed out, and then it waits on the quay" {
  tab = open_cargo()
  tab.click("Add a container")
  tab.click("Save")
  expect tab.is_visible("Give the container a number of up to 14 characters.")
  tab.type("Number", " ktwu 1042")
  tab.click("Save")
  expect tab.is_visible("Give the container a weight.")
  tab.type("Gross weight in tonnes", "30.5")
  tab.type("Loading port", "Lisbon")
  tab.click("Save")
  expect tab.is_visible("The destination has to come after the loading port.")
  tab.type("Loading port", "Rotterdam")
  tab.click("Save")
  expect tab.is_visible("There's already a container KTWU 1042.")

  tab.type("Number", "new 1")
  tab.click("Refrigerated, needs power")
  tab.click("Save")
  tab.click("Bay plan")
  expect quay(tab)[0] == "NEW 1"
  expect tab.texts(css("[data-code='NEW 1'] :is(.trip, .weight)")) == ["RTM→LIS", "30.5 t"]
  expect tab.count(css("[data-code='NEW 1'] .reefer")) == 1
}

test "a container that turns out too heavy for its stack goes back to the quay" {
  tab = open_cargo()
  tab.click("Edit KTWU 1042")
  tab.type("Gross weight in tonnes", "40")
  tab.click("Save")
  expect tab.is_visible(
    "KTWU 1042 went back to the quay. Stack 1 would weigh 70.5 t leaving Hamburg, over its 70.0 t limit."
  )
}

test "a form that's abandoned changes nothing, and starts afresh" {
  tab = open_cargo()
  tab.click("Edit KTWU 1042")
  tab.type("Number", "HALF")
  tab.press("escape")
  tab.click("Add a container")
  expect tab.value("Number") == ""
  tab.click("Cancel")
  expect tab.is_disabled("Undo")
}

test "a removed container leaves no gap" {
  tab = open_cargo()
  tab.click("Remove KTWU 1187")
  tab.click("Bay plan")
  expect pile(tab, 1) == "1042 1253"
}

fn add_container(tab: BrowserTab, number: Str) {
  tab.click("Add a container")
  tab.type("Number", number)
  tab.type("Gross weight in tonnes", "10")
  tab.click("Save")
}

fn correct(tab: BrowserTab, code: Str, field: Str, typed: Str) {
  tab.click("Edit {code}")
  tab.type(field, typed)
  tab.click("Save")
}

test "another spelling of a container's number can't be added, or given to another" {
  tab = open_cargo()
  is_new = each(true, false)
  if is_new {
    add_container(tab, "KTWU1042")
  } else {
    correct(tab, "KTWU 1187", "Number", "KTWU 10 42")
  }

  expect tab.is_visible("There's already a container KTWU 1042.")
  tab.click("Cancel")
  expect tab.is_disabled("Undo")
}

test "a container can be respelled, and an extra zero makes another number" {
  tab = open_cargo()
  correct(tab, "KTWU 1042", "Number", "KTWU1042")
  add_container(tab, "KTWU 01042")
  expect tab.is_visible("KTWU 01042 is on the quay at Hamburg.")
  tab.click("Bay plan")
  expect pile(tab, 1) == "KTWU1042 1187 1253"
}
