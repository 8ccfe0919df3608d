import test_tabs { BrowserTab, css, open_tab }
import ../steps { quay }

with test_tabs

fn choose_file(tab: BrowserTab, within: Str, text: Str) {
  tab.add_file("chosen", "text/csv", text.bytes)
  tab.type(css("{within} input[type=file]"), "chosen")
}

test "a cargo list is imported once, and not a second time" {
  tab = open_tab("/")
  tab.click("Cargo")
  list = "container,tonnes,from,to,reefer\nNEW 1,30,RTM,LIS,no\n"
  choose_file(tab, ".cargo", list)
  expect tab.is_visible("Added 1 container to the quay.")
  choose_file(tab, ".cargo", list)
  expect tab.is_visible("Nothing was imported. There's already a container NEW 1.")

  tab.click("Export CSV")
  expect tab.downloads()[0].text().contains("ICEU 7114,21.0,RTM,BIO,yes")
  tab.click("Bay plan")
  expect quay(tab) == ["NEW 1", "KTWU 7061", "ICEU 7114", "KTWU 7246"]
}
