import test_tabs { css, open_tab }
import ../rules/fixtures { dry, left_hamburg, short_plan }
import ../steps { choose_file, move_card, open_plan, pile, quay }

with test_tabs

test "a cargo list is imported once, and not a second time" {
  tab = open_tab("/")
  tab.click("Cargo")
  list = "container,tonnes,from,to,reefer\nNEW 1,30,RTM,LIS,no\n"
  choose_file(tab, ".cargo", list)
  expect tab.is_visible("Added 1 container to the quay.")
  choose_file(tab, ".cargo", list)
  expect tab.is_visible("Nothing was imported. There's already a container NEW 1.")

  tab.click("Export CSV")
  expect tab.downloads()[0].text().contains("ICEU 7114,21.0,RTM,BIO,yes")
  tab.click("Bay plan")
  expect quay(tab) == ["NEW 1", "KTWU 7061", "ICEU 7114", "KTWU 7246"]
}

test "an import can't book a container again under another spelling" {
  tab = open_tab("/")
  tab.click("Cargo")
  (second, named) = each(("ktwu-1042", "KTWU 1042"), ("MSKU7", "MSKU 7"))
  list = "container,tonnes,from,to,reefer\nMSKU 7,30,RTM,LIS,no\n{second},30,RTM,LIS,no\n"
  choose_file(tab, ".cargo", list)
  expect tab.is_visible("Nothing was imported. There's already a container {named}.")
  expect tab.is_disabled("Undo")
}

test "a saved plan opens in another browser, unless it has been made unsafe" {
  tab = open_tab("/")
  move_card(tab, "KTWU 6280", "down")
  tab.click("Plan")
  tab.click("Save to a file")
  saved = tab.downloads()[0].text()

  other = open_tab("/", browser: "office")
  other.click("Plan")
  choose_file(other, ".choices", saved.replace(`"limit":70.0`, `"limit":7.0`))
  expect other.is_visible("That file isn't a plan, or it breaks the stowage rules.")
  other.click("Plan")
  choose_file(other, ".choices", saved)
  expect pile(other, 6) == "6023 6280 6154"
}

test "a plan file that has containers twice opens with them all, and a warning for each" {
  left = ["KTWU 1042", "M 7", "m7"].map(code => dry(code, 0, 1))
  right = ["KTWU1042", "M-7", "M8"].map(code => dry(code, 0, 1))
  tab = open_tab("/")
  tab.click("Plan")
  choose_file(tab, ".choices", json.encode(PlanFile.of(short_plan([left, right]))))
  expect pile(tab, 1) == "1042 7 m7" and pile(tab, 2) == "KTWU1042 M-7 M8"
  expect tab.texts(css(".repeat")) == [
    "KTWU 1042 and KTWU1042 are one container. Remove or renumber one of them.",
    "M 7 and m7 and M-7 are one container. Remove or renumber all but one.",
  ]
}

test "an import adds nothing if one of its containers loads at a closed call" {
  tab = open_plan(left_hamburg([dry("A", 0, 2, weight: 20.0)]))
  tab.click("Cargo")
  choose_file(tab, ".cargo", "container,tonnes,from,to,reefer\nB,9,RTM,LEH,no\nC,9,HAM,LEH,no\n")
  expect tab.is_visible(
    "Nothing was imported. C can't load at Hamburg, since the ship has sailed from there."
  )
  expect tab.is_disabled("Undo")
}
