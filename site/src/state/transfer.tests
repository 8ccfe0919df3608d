import test_tabs { BrowserTab, css, open_tab }
import ../rules/fixtures { codes, dry, left_hamburg, short_unpowered_plan, under_way }
import ../rules/sample { sample_plan }
import ../steps {
  choose_file, extra_lifts, listing, move_card, open_cargo, open_plan, open_window, pile, quay,
  saved_plan, sheet,
}

with test_tabs

test "a cargo list is imported once, and not a second time" {
  tab = open_cargo()
  list = "container,tonnes,from,to,reefer\nNEW 1,30,RTM,LIS,no\n"
  choose_file(tab, ".import", list)
  expect tab.is_visible("Added 1 container to the quay.")
  choose_file(tab, ".import", list)
  expect tab.is_visible("Nothing was imported. There's already a container NEW 1.")

  tab.click("Export CSV")
  expect tab.downloads()[0].text().contains("ICEU 7114,21.0,RTM,BIO,yes")
  tab.click("Bay plan")
  expect quay(tab) == ["NEW 1", "KTWU 7061", "ICEU 7114", "KTWU 7246"]
}

test "an import can't book a container again under another spelling" {
  tab = open_cargo()
  (second, named) = each(("ktwu-1042", "KTWU 1042"), ("MSKU7", "MSKU 7"))
  list = "container,tonnes,from,to,reefer\nMSKU 7,30,RTM,LIS,no\n{second},30,RTM,LIS,no\n"
  choose_file(tab, ".import", list)
  expect tab.is_visible("Nothing was imported. There's already a container {named}.")
  expect tab.is_disabled("Undo")
}

test "a saved plan opens in another browser, unless it has been made unsafe" {
  tab = open_tab("/")
  move_card(tab, "KTWU 6280", "down")
  tab.click("Plan")
  tab.click("Save to a file")
  saved = tab.downloads()[0].text()

  other = open_tab("/", browser: "office")
  other.click("Plan")
  choose_file(other, ".choices", saved.replace(`"limit":70.0`, `"limit":7.0`))
  expect other.is_visible("That file isn't a plan, or it breaks the stowage rules.")
  other.click("Plan")
  choose_file(other, ".choices", saved)
  expect pile(other, 6) == "6023 6280 6154"
}

test "a plan file that has containers twice opens with them all, and a warning for each" {
  left = ["KTWU 1042", "M 7", "m7"].map(code => dry(code, 0, 1))
  right = ["KTWU1042", "M-7", "M8"].map(code => dry(code, 0, 1))
  tab = open_tab("/")
  tab.click("Plan")
  choose_file(tab, ".choices", json.encode(PlanFile.of(short_unpowered_plan([left, right]))))
  expect pile(tab, 1) == "1042 7 m7" and pile(tab, 2) == "KTWU1042 M-7 M8"
  expect tab.texts(css(".repeat")) == [
    "KTWU 1042 and KTWU1042 are one container. Remove or renumber one of them.",
    "M 7 and m7 and M-7 are one container. Remove or renumber all but one.",
  ]
}

test "an import adds nothing if one of its containers loads at a closed call" {
  tab = open_plan(left_hamburg([dry("A", 0, 2, weight: 20.0)]))
  tab.click("Cargo")
  choose_file(tab, ".import", "container,tonnes,from,to,reefer\nB,9,RTM,LEH,no\nC,9,HAM,LEH,no\n")
  expect tab.is_visible(
    "Nothing was imported. C can't load at Hamburg, since the ship has sailed from there."
  )
  expect tab.is_disabled("Undo")
}

fn give_weights(tab: BrowserTab, lines: [Str], heading: Str = "container,tonnes") {
  choose_file(tab, ".weights", "{heading}\n{lines.join("\n")}\n")
}

test "containers take the terminal's weights where they are, and one Undo takes them all back" {
  set_time_limit(120s)
  tab = open_cargo()
  give_weights(tab, ["KTWU 1042,23.4", "KTWU 1187,18.5", "KTWU 7061,16", "MSKU 9999,20"])
  counts = "Weights: 2 changed, 1 already right and 1 skipped."
  expect tab.is_visible("{counts} Further out of balance leaving Rotterdam, Le Havre.")
  expect listing(tab, "KTWU 7061") == "KTWU 7061 16.0 Quay"
  expect saved_plan(tab).cargo().size == 34 and saved_plan(tab).rehandles() == 9

  tab.click("Crane sheets")
  expect sheet(tab, 1).any(it => it.code == "KTWU 1042" and it.tonnes == "23.4")
  tab.click("Bay plan")
  expect pile(tab, 1) == "1042 1187 1253" and tab.texts(css(".gauge .load"))[0] == "53.9 of 70.0 t"
  tab.click("Undo")
  expect saved_plan(tab) == sample_plan() and tab.is_disabled("Undo")
}

test "a weight is rounded up and kept, and the plan keeps its own spelling" {
  tab = open_cargo()
  give_weights(tab, ["X17;12,41;ktwu-1253"], heading: "Seal;Tonnes;Container")
  expect listing(tab, "1253") == "KTWU 1253 12.5 Stack 1"
  tab.reload()
  tab.click("Cargo")
  expect listing(tab, "1253") == "KTWU 1253 12.5 Stack 1"
}

test "the notice names a leg that goes out of balance or comes back, but not one at the limit" {
  set_time_limit(120s)
  (line, legs) = each(
    ("KTWU 2148,27.5", ""),
    ("KTWU 2148,27.6", " Out of balance leaving Hamburg."),
    ("KTWU 4426,29.5", " Back in balance leaving Rotterdam."),
  )
  tab = open_cargo()
  give_weights(tab, [line])
  expect tab.is_visible("Weights: 1 changed, 0 already right and 0 skipped.{legs}")
  if legs.is_empty() {
    tab.click("Bay plan")
    expect tab.screen().contains("30.0 t heavy to port")
  }
}

test "a container that's listed twice has to have one weight, and then counts once" {
  tab = open_cargo()
  give_weights(tab, ["KTWU 1042,23", "KTWU 1316,10", "KTWU1316,10.5"])
  expect tab.is_visible(
    "No weights were changed. On lines 3 and 4, KTWU1316 has different weights."
  )
  expect listing(tab, "KTWU 1042") == "KTWU 1042 22.0 Stack 1" and tab.is_disabled("Undo")
  give_weights(tab, ["KTWU 1042,23", "KTWU 1316,10", "KTWU1316,9.96"])
  expect tab.screen().contains("Weights: 2 changed, 0 already right and 0 skipped.")
}

test "an unusable weight has the file refused, unless it's for another bay's container" {
  set_time_limit(120s)
  tab = open_cargo()
  for weight in ["heavy", "0", "100", ""] {
    give_weights(tab, ["KTWU 1042,23", "KTWU 1187,{weight}"])
    expect tab.is_visible(
      "No weights were changed. On line 3, “{weight}” isn't a weight from 0.1 to 99.9 tonnes."
    )
  }

  give_weights(tab, ["KTWU 1042,23"], heading: "container,kilos")
  expect tab.is_visible("No weights were changed. There's no column “tonnes”.")
  expect tab.is_disabled("Undo")
  give_weights(tab, ["KTWU 1042,23", "MSKU 9999,heavy"])
  expect tab.screen().contains("Weights: 1 changed, 0 already right and 1 skipped.")
}

test "an export with another destination changes nothing, and still can't be imported" {
  tab = open_cargo()
  tab.click("Export CSV")
  edited = tab.downloads()[0].text().replace("KTWU 1042,22.0,HAM,LIS", "KTWU 1042,22.0,HAM,BIO")
  expect edited.contains("KTWU 1042,22.0,HAM,BIO")
  choose_file(tab, ".weights", edited)
  expect tab.is_visible("Weights: 0 changed, 34 already right and 0 skipped.")
  choose_file(tab, ".import", edited)
  expect tab.is_visible("Nothing was imported. There's already a container KTWU 1042.")
  expect tab.is_disabled("Undo")
}

test "a container that has become too heavy for its stack goes to the quay, in the same Undo" {
  tab = open_cargo()
  give_weights(tab, ["KTWU 1042,40", "KTWU 7061,16"])
  expect tab.is_visible(
    "Weights: 2 changed, 0 already right and 0 skipped. "
      + "KTWU 1042 went back to the quay, so that no stack is overweight. "
      + "Back in balance leaving Rotterdam, Le Havre."
  )
  expect listing(tab, "KTWU 1042") == "KTWU 1042 40.0 Quay"
  tab.click("Undo")
  expect saved_plan(tab) == sample_plan()
}

test "under way, a file is refused if it has a new weight for a shipped container" {
  set_time_limit(120s)
  tab = open_plan(under_way(sample_plan(), 2))
  tab.click("Cargo")
  give_weights(tab, ["KTWU 1316,10", "KTWU 3457,20", "KTWU 4205,21"])
  expect tab.is_visible(
    "No weights were changed. "
      + "The ship has sailed with KTWU 3457, KTWU 4205, and the file has another weight for each. "
      + "To make this correction, reopen Rotterdam, then Hamburg."
  )
  expect tab.is_disabled("Undo")
  give_weights(tab, ["KTWU 1316,8", "KTWU 3457,19", "KTWU 4205,20"])
  expect tab.is_visible("Weights: 1 changed, 2 already right and 0 skipped.")
}

test "of three that got heavier, the lowest two stay" {
  set_time_limit(120s)
  tab = open_window(1440, 900)
  tab.click("Cargo")
  give_weights(tab, ["KTWU 1042,32", "KTWU 1187,28", "KTWU 1253,19"])
  expect codes(saved_plan(tab).quay[3..]) == "KTWU 1253"
  tab.click("Bay plan")
  expect pile(tab, 1) == "1042 1187" and extra_lifts(tab) == 8
}

test "an import that's refused says why, and leaves nothing to undo" {
  set_time_limit(180s)
  tab = open_window(1440, 900)
  tab.click("Cargo")
  heading = "container,tonnes,from,to,reefer\n"
  start = "{heading}NEW 1,20,RTM,LIS,no\n"
  refusals: List<(Text, Text)> = [
    (heading, "That file lists no containers."),
    ("{start}NEW 2,20,RTM,ANR,no", "On line 3, no port on the route has the code “ANR”."),
    ("{start}NEW 2,9'6\",RTM,LIS,no", "Line 3 can't be read as CSV."),
    ("{start},20,RTM,LIS,no", "On line 3, the container needs a number of up to 14 characters."),
    ("{start}NEW 2,100,RTM,LIS,no", "On line 3, “100” isn't a weight from 0.1 to 99.9 tonnes."),
    (
      "{start}NEW 2,20,LIS,RTM,no",
      "On line 3, the destination has to come after the loading port.",
    ),
    ("{start}NEW 2,20,RTM,LIS,cold", "On line 3, the reefer column has to say yes or no."),
    ("container,tonnes,from,to\nNEW 1,20,RTM,LIS", "On line 2, there's no column “reefer”."),
  ]
  for (text, reason) in refusals {
    choose_file(tab, ".import", text)
    expect tab.is_visible("Nothing was imported. {reason}") and tab.is_disabled("Undo")
  }
}

test "a weights file that's refused says why, and leaves nothing to undo" {
  set_time_limit(180s)
  tab = open_window(1440, 900)
  tab.click("Cargo")
  start = "container,tonnes\nKTWU 1042,23\n"
  refusals: List<(Text, Text)> = [
    ("{start}KTWU 1187,12,5", "On line 3, there isn't one cell for each column."),
    ("{start}MSKU 9999,12\"", "Line 3 can't be read as CSV."),
    ("container,tonnes,Tonnes", "There's more than one column “tonnes”."),
  ]
  for (text, reason) in refusals {
    choose_file(tab, ".weights", text)
    expect tab.is_visible("No weights were changed. {reason}") and tab.is_disabled("Undo")
  }
}

test "neither kind of file is read unless it's UTF-8" {
  (button, outcome) =
    each((".import", "Nothing was imported."), (".weights", "No weights were changed."))
  tab = open_cargo()
  latin_1 = concat(["container,tonnes,from,to,reefer\nM", [0xfc], "LLER 1,20,RTM,LIS,no\n"])
  tab.add_file("chosen", "text/csv", latin_1)
  tab.type(css("{button} input[type=file]"), "chosen")
  expect tab.is_visible("{outcome} That isn't a UTF-8 text file.") and tab.is_disabled("Undo")
}
