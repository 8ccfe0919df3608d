import test_tabs { BrowserTab, css, open_tab }

with test_tabs

fn score(tab: BrowserTab) -> Int {
  tab.texts(css(".score strong"))[0].to_int() else panic("it's a number")
}

test "the summary covers the whole voyage" {
  tab = open_tab("/")
  expect score(tab) == 9
  expect tab.texts(css(".checks li")) == [
    "Stack 1 comes nearest its limit, with 17.5 t to spare.",
    "Out of balance leaving Rotterdam, Le Havre.",
    "31 of 34 containers are stowed. Stow the rest for me",
  ]

  tab.click(css(".checks button", text: "Le Havre"))
  expect tab.is_visible("39.0 t heavy to port, over the 30.0 t allowed")
}

test "each suggestion saves what it says" {
  tab = open_tab("/")
  for _ in 0..3 {
    before = score(tab)
    promised = tab.texts(css(".gain"))[0]
    tab.click("Apply suggestion 1")
    expect promised.starts_with("Saves {before - score(tab)} extra lift")
  }
}

test "pointing at a suggestion picks out its containers" {
  tab = open_tab("/")
  tab.click("Departure")
  tab.hover("Apply suggestion 1")
  picked = tab.texts(css(".highlighted .code"))
  named = tab.texts(css(".suggestions li:first-child .painted"))
  expect not picked.is_empty() and picked.all(code => named.has(code))
}

test "a search clears the sample, and is one step to undo" {
  tab = open_tab("/")
  tab.click("Search for a better plan")
  expect score(tab) == 0 and tab.is_visible("In balance on every leg.")
  expect tab.is_visible("Nothing is in the way at any port, and the ship is in balance.")
  tab.click("Undo")
  expect score(tab) == 9 and tab.is_disabled("Undo")
}

test "the quay is stowed by one press" {
  tab = open_tab("/")
  tab.click("Stow the rest for me")
  expect tab.is_visible("34 of 34 containers are stowed.") and tab.is_visible("Leaving Rotterdam")
  expect tab.count(css(".column [data-code='ICEU 7114']")) == 1
}
