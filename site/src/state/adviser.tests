import test_tabs { BrowserTab, css, open_tab, wait }
import ../rules/fixtures {
  dry, layout, rated_plan, reefer, roomy, roomy_plan, short_voyage, unpowered,
}
import ../rules/plan { Plan }
import ../rules/stack { Rating, Stack }
import ../steps { extra_lifts, move_card, open_plan, save_elsewhere, saved_plan }

with test_tabs

test "the summary covers the whole voyage" {
  tab = open_tab("/")
  expect extra_lifts(tab) == 9
  expect tab.texts(css(".checks li")) == [
    "Stack 1 comes nearest its limit, with 17.5 t to spare.",
    "Out of balance leaving Rotterdam, Le Havre.",
    "Out of balance during the lifts at Rotterdam, Le Havre.",
    "31 of 34 containers are stowed. Stow the rest for me",
  ]

  tab.click(css(".checks li:nth-child(2) button", text: "Le Havre"))
  expect tab.is_visible("39.0 t heavy to port, over the 30.0 t allowed")
}

test "each suggestion saves what it says" {
  tab = open_tab("/")
  for _ in 0..3 {
    before = extra_lifts(tab)
    promised = tab.texts(css(".gain"))[0]
    tab.click("Apply suggestion 1")
    expect promised.starts_with("Saves {before - extra_lifts(tab)} extra lift")
  }
}

fn first_offer(plan: Plan) -> (Text, Text) {
  tab = open_plan(plan)
  words = tab.texts(css(".suggestions li:first-child .change > *")).filter(it => not it.is_empty())
  tab.click("Apply suggestion 1")
  applied = layout(saved_plan(tab))
  tab.close()
  (words.join(" "), applied)
}

test "a suggestion's words describe what applying it does" {
  set_time_limit(120s)
  (near, far) = (dry("Near", 0, 1), dry("Far", 0, 4))
  (two, three) = (dry("Two", 0, 2), dry("Three", 0, 3))
  expect first_offer(roomy_plan([[near, far]])) == ("Near Far", "Far Near")
  expect first_offer(roomy_plan([[near, three, two]])) == ("Near above Two", "Three Two Near")
  expect first_offer(roomy_plan([[three, two, far]])) == ("Far below Three", "Far Three Two")
  expect first_offer(roomy_plan([[two, dry("Late", 1, 3)], []])) == ("Two to stack 2", "Late | Two")
}

test "pointing at a suggestion picks out its containers" {
  tab = open_tab("/")
  tab.click("Departure")
  tab.hover("Apply suggestion 1")
  picked = tab.texts(css(".highlighted .code"))
  named = tab.texts(css(".suggestions li:first-child .painted"))
  expect not picked.is_empty() and picked.all(code => named.has(code))
}

test "the board doesn't stay faded for a suggestion that has gone" {
  tab = open_plan(roomy_plan([[dry("Far", 0, 2), dry("Near", 0, 1)]]))
  move_card(tab, "Near", "down")
  tab.focus("Apply suggestion 1")
  tab.press("ctrl+z")
  move_card(tab, "Near", "down")
  expect tab.count(css(".highlighted")) == 0
}

type Ending = applied | changed_elsewhere | screen_left

test "however a suggestion goes, nothing is picked out when it comes back" {
  set_time_limit(180s)
  (is_by_mouse, ending) = (each(false, true), each(Ending.all))
  blocked = roomy_plan([[dry("Near", 0, 1), dry("Far", 0, 2)]])
  tab = open_plan(blocked)
  if is_by_mouse { tab.hover("Apply suggestion 1") } else { tab.focus("Apply suggestion 1") }
  expect tab.count(css(".highlighted")) == 2

  match ending {
    :applied => tab.press_in("Apply suggestion 1", "enter")
    :changed_elsewhere => save_elsewhere(tab, roomy_plan([[]]))
    :screen_left => tab.press_in("Cargo", "enter")
  }

  tab.click("Bay plan")
  save_elsewhere(tab, blocked)
  expect tab.is_visible("Apply suggestion 1") and tab.count(css(".highlighted")) == 0
}

test "a search clears the sample, and is one step to undo" {
  tab = open_tab("/")
  tab.click("Search for a better plan")
  expect extra_lifts(tab) == 0 and tab.is_visible("In balance on every leg.")
  expect tab.is_visible("Nothing is in the way at any port, and the ship is in balance.")
  tab.click("Undo")
  expect extra_lifts(tab) == 9 and tab.is_disabled("Undo")
}

test "the quay is stowed by one press" {
  tab = open_tab("/")
  tab.click("Stow the rest for me")
  expect tab.is_visible("34 of 34 containers are stowed.") and tab.is_visible("Leaving Rotterdam")
  expect tab.count(css(".column [data-code='ICEU 7114']")) == 1
}

test "stowing that leaves some cargo ashore gives its effect, and what's left" {
  stacks = [Rating { ..unpowered, sockets: 2 }, unpowered].map(rating => Stack.empty(rating))
  quay = ["A", "B", "C"].map(code => Container { ..reefer(code, 0, 1), weight: 25.0 })
  tab = open_plan(Plan(short_voyage(), stacks, quay))
  tab.click("Stow the rest for me")
  expect tab.is_visible(
    "Stowed 2 containers. No change in extra lifts. Out of balance leaving Hamburg. "
      + "No stack has the height, weight or power to spare for 1 container."
  )
}

// Swapping A and B saves a lift. They both have to stay above the reefer, so a search never gets
// down to none, and makes all of its attempts.
fn stubborn_plan(limit: stack.Limit = 999.0) -> Plan {
  rated_plan([[reefer("R", 0, 1), dry("A", 0, 2), dry("B", 0, 3), dry("C", 0, 1)]], Rating {
    ..roomy,
    limit,
    sockets: 1,
  })
}

fn start_search() -> BrowserTab {
  tab = open_plan(stubborn_plan())
  tab.click("Search for a better plan")
  expect tab.is_disabled("Searching…")
  tab
}

test "a search that takes several slices ends with its result, and a second finds nothing" {
  tab = start_search()
  wait(1s)
  expect tab.is_visible("Saves 1 extra lift.") and layout(saved_plan(tab)) == "R B A C"

  tab.click("Search for a better plan")
  wait(1s)
  expect tab.is_visible("No better plan was found.") and layout(saved_plan(tab)) == "R B A C"
}

test "a search doesn't overwrite a move that's made while it runs" {
  tab = start_search()
  move_card(tab, "C", "right")
  expect tab.is_disabled("Searching…")
  wait(1s)
  expect tab.is_visible("The plan changed during the search, so the result was dropped.")
  expect layout(saved_plan(tab)) == "R A B | quay: C"
}

test "a search doesn't bring back a limit that another tab lowers while it runs" {
  tab = start_search()
  tighter = stubborn_plan(limit: 40.0)
  save_elsewhere(tab, tighter)
  wait(1s)
  expect tab.is_visible("The plan changed during the search, so the result was dropped.")
  expect saved_plan(tab) == tighter
}

// More containers are worth trying than one slice takes. Each stack's top one blocks at 3 ports.
fn crowded_plan() -> Plan {
  roomy_plan(List.filled_by(10, stack => List.filled_by(14, at => {
    code = "S{stack} {at}"
    if at == 13 { dry(code, 0, 4) } else { dry(code, at % 4, at % 4 + 1) }
  })))
}

test "suggestions for an older plan aren't offered while the new one is searched" {
  set_time_limit(120s)
  tab = open_plan(crowded_plan())
  wait(1s)
  expect extra_lifts(tab) == 30
  tab.click("Apply suggestion 1")
  expect tab.is_visible("Looking for swaps…") and tab.count(css(".gain")) == 0
  wait(1s)
  tab.click("Apply suggestion 1")
  expect extra_lifts(tab) == 24

  // This changes the plan in the middle of its search.
  tab.click("Undo")
  tab.click("Undo")
  expect tab.is_visible("Looking for swaps…")
  wait(1s)
  expect tab.count(css(".gain")) == 3
  tab.click("Apply suggestion 1")
  expect extra_lifts(tab) == 27
}
