import test_tabs { BrowserTab, css, open_tab, wait }
import ../rules/fixtures { dry, left_hamburg, under_way }
import ../rules/sample { sample_plan }
import ../steps { choose_file, go_to_port, open_plan, saved_plan, search_for, sheet }

with test_tabs

fn buttons(tab: BrowserTab) -> List<Text> { tab.texts(css(".passage button")) }

test "once the sample has sailed from Hamburg, suggestions leave its cargo alone" {
  tab = open_tab("/")
  expect buttons(tab) == ["Sailed from Hamburg"]
  expect tab.count(css(".made, .sailed, .shipped")) == 0
  tab.click("Sailed from Hamburg")
  expect tab.texts(css(".made")) == ["0 made, 9 to come"]
  expect tab.texts(css(".gain"))[0].starts_with("Saves 1 extra lift")
  named = tab.texts(css(".suggestions .painted"))
  expect named.all(code => sample_plan().container(code)?.from != 0)

  tab.click("Reopen Hamburg")
  expect tab.texts(css(".gain"))[0] == "Saves 3 extra lifts"
  tab.click("Undo")
  expect buttons(tab) == ["Sailed from Rotterdam", "Reopen Hamburg"]
  tab.click("Undo")
  expect buttons(tab) == ["Sailed from Hamburg"] and tab.is_disabled("Undo")
}

test "a search saves lifts to come, and leaves a closed call's sheet as it was" {
  set_time_limit(180s)
  tab = open_tab("/")
  tab.click("Crane sheets")
  before = sheet(tab, 1)
  tab.click("Bay plan")
  tab.click("Sailed from Hamburg")
  tab.click("Search for a better plan")
  wait(1s)
  expect saved_plan(tab).rehandles_to_come() <= 7
  tab.click("Crane sheets")
  expect before.size == 21 and sheet(tab, 1) == before
}

test "a call can't close while its cargo waits on the quay" {
  set_time_limit(120s)
  tab = open_plan(under_way(sample_plan(), 1))
  tab.click("Sailed from Rotterdam")
  expect tab.is_visible(
    "The ship can't sail from Rotterdam yet. Stow or remove KTWU 7061, ICEU 7114, KTWU 7246."
  )

  tab.click("Cargo")
  for code in ["KTWU 7061", "ICEU 7114", "KTWU 7246"] {
    search_for(tab, code)
    tab.click("Remove {code}")
  }

  tab.click("Bay plan")
  tab.click("Sailed from Rotterdam")
  expect tab.texts(css(".made")) == ["4 made, 5 to come"]
  expect buttons(tab) == ["Sailed from Le Havre", "Reopen Rotterdam"]
  tab.reload()
  expect tab.is_visible("Arriving at Le Havre")
}

test "with everything on the quay, the refusal names ten of Hamburg's 21 containers" {
  tab = open_tab("/")
  tab.click("Plan")
  tab.click("Put everything on the quay")
  tab.click("Sailed from Hamburg")
  named = "KTWU 1042, KTWU 1187, KTWU 1253, KTWU 2075, KTWU 2148, "
    + "KTWU 2291, KTWU 2364, ICEU 3011, ICEU 3126, KTWU 3230"
  expect tab.is_visible("The ship can't sail from Hamburg yet. Stow or remove {named} and 11 more.")
}

test "a plan's file opens in another browser with its calls closed" {
  set_time_limit(120s)
  tab = open_plan(under_way(sample_plan(), 2))
  tab.click("Plan")
  tab.click("Save to a file")
  other = open_tab("/", browser: "office")
  other.click("Plan")
  choose_file(other, ".choices", tab.downloads()[0].text())
  expect [1, 2, 3].map(port => other.count(css("#port-{port} .sailed"))) == [1, 1, 0]
  expect other.is_visible("Arriving at Le Havre")
}

test "the last call can't be closed" {
  tab = open_plan(under_way(left_hamburg([]), 3))
  expect buttons(tab) == ["Reopen Le Havre"] and tab.is_visible("Arriving at Bilbao")
}

test "shipped containers are marked, and a closed call can still be played and printed" {
  set_time_limit(120s)
  tab = open_plan(left_hamburg([dry("A", 0, 2), dry("B", 1, 2)]))
  tab.click("Departure")
  expect ["A", "B"].map(code => tab.count(css("[data-code='{code}'] [aria-label=Shipped]")))
    == [1, 0]

  go_to_port(tab, 1)
  tab.click("Lift 1")
  expect tab.is_visible("Load A in stack 1, tier 1")
  tab.click("Cargo")
  expect tab.texts(css("tbody td:nth-child(6)")) == ["Stack 1 Shipped", "Stack 1"]
  tab.click("Crane sheets")
  tab.set_printing(true)
  expect tab.texts(css(".sheet .sailed")) == ["The ship has sailed from Hamburg."]
}

test "a dialog that was open while another tab closed a call can't alter that call" {
  set_time_limit(120s)
  (first, second) = (open_tab("/"), open_tab("/"))
  first.click("Cargo")
  first.click("Edit KTWU 1042")
  first.type("Gross weight in tonnes", "21")
  second.click("Sailed from Hamburg")
  first.click("Save")
  expect first.has_text(css(".form-dialog .alert"), "reopen Hamburg")
  expect saved_plan(first) == under_way(sample_plan(), 1)
}
