import random
import test_tabs { BrowserTab, css, open_tab }
import ../rules/fixtures { Booking, dealt_plan, dry, reefer, roomy_plan, short_unpowered_plan }
import ../steps { go_to_port, open_plan, sheet }

with test_tabs

test "a sheet lists every lift of its call, in order" {
  tab = open_tab("/")
  tab.click("Crane sheets")
  expect tab.count(css(".sheet")) == 5
  expect tab.is_visible("Not stowed yet, so not in this sequence: KTWU 7061, ICEU 7114, KTWU 7246.")

  tab.type("Calls to print", "Le Havre")
  expect tab.texts(css(".workload")) == ["17 lifts: 8 to discharge, 3 in the way, 3 to load."]
  lines = sheet(tab, 3)
  expect lines.map(it => [it.lift, it.move, it.code, it.stack, it.tier, it.tonnes, it.to].join(" "))
    == [
      "1 Discharge KTWU 3598 3 4 12.5 LEH",
      "2 Lift off KTWU 1253 1 3 12.0 BIO",
      "3 Discharge KTWU 1187 1 2 18.5 LEH",
      "4 Discharge KTWU 4426 4 3 15.0 LEH",
      "5 Discharge KTWU 2409 2 4 8.5 LEH",
      "6 Lift off KTWU 4205 4 2 20.0 LIS",
      "7 Discharge KTWU 2364 2 3 14.0 LEH",
      "8 Discharge KTWU 6280 6 2 10.5 LEH",
      "9 Load KTWU 6335 6 2 18.0 LIS",
      "10 Discharge ICEU 4084 4 1 25.0 LEH",
      "11 Put back KTWU 4205 4 1 20.0 LIS",
      "12 Lift off KTWU 5343 5 3 16.5 LIS",
      "13 Load KTWU 4550 4 2 13.0 BIO",
      "14 Discharge KTWU 5192 5 2 19.5 LEH",
      "15 Put back KTWU 5343 5 2 16.5 LIS",
      "16 Put back KTWU 1253 1 2 12.0 BIO",
      "17 Load KTWU 1316 1 3 9.0 BIO",
    ]
  expect lines[9].note == "Unplug"
  expect tab.is_visible("On sailing: 39.0 t heavy to port, over the 30.0 t allowed.")
}

test "a printout has the sheets and none of the controls" {
  tab = open_tab("/")
  tab.click("Crane sheets")
  expect tab.is_visible("Print") and tab.is_visible("Bay plan")
  tab.set_printing(true)
  expect tab.is_visible("Crane sequence at Lisbon")
  expect not tab.is_visible("Print") and not tab.is_visible("Bay plan")
}

test "the longest possible call is listed in full" {
  orders = List.filled_by(
    max_stacks,
    stack => List.filled_by(2 * max_tiers, at => dry("S{stack} {at}", at % 2, at % 2 + 1)),
  )
  tab = open_plan(roomy_plan(orders))
  tab.click("Crane sheets")
  expect sheet(tab, 2).size == 160
  expect tab.has_text(css("#sheet-4"), "The crane has nothing to do here.")
}

test "a reefer that's in the way is unplugged and plugged in again" {
  tab = open_plan(roomy_plan([[dry("A", 0, 1), reefer("R", 0, 2)]]))
  tab.click("Crane sheets")
  notes = sheet(tab, 2).map(it => it.note).filter(text => not text.is_empty())
  expect notes == ["Unplug, keep by the crane", "Plug in"]
}

test "a sheet that takes the ship past the allowed difference says so" {
  tab = open_plan(
    short_unpowered_plan(
      [[dry("A", 0, 1, weight: 25.0)], [dry("B", 0, 1, weight: 25.0)]],
      tolerance: 10.0,
    )
  )
  tab.click("Crane sheets")
  expect tab.texts(css("#sheet-1 header + .overbalance"))
    == ["Out of balance: the difference reaches 25.0 t to port at lift 1, with 10.0 t allowed."]
}

// A dealt plan has one stack on each side, and allows 20 t.
test "a sheet's figures, marks and warning follow from the lifts that it prints" {
  set_time_limit(120s)
  var rng = random.new(each(1..=8))
  bookings = List.filled_by(16, _ => Booking {
    ends: (rng.below(5), rng.below(5)),
    tonnes: 5 + 5 * rng.below(6),
    is_reefer: false,
  })

  tab = open_plan(dealt_plan(bookings))
  tab.click("Crane sheets")

  var to_starboard: Tonnes = 0.0
  for call in 1..=5 {
    var greatest: Tonnes = 20.0, warnings = List<Text>()
    for at, line in sheet(tab, call) {
      weight = Tonnes.read(line.tonnes) else panic("it's a weight")
      gained = if line.move is "Load" | "Put back" { weight } else { -weight }
      if line.stack == "1" { to_starboard -= gained }
      if line.stack == "3" { to_starboard += gained }

      difference = to_starboard.abs()
      phrase = "{difference} t to {if to_starboard < 0.0 { "port" } else { "starboard" }}"
      expect line.difference
        == if difference == 0.0 {
          "Level"
        } else if difference > 20.0 {
          "{phrase} OVER"
        } else {
          phrase
        }

      if difference > greatest {
        greatest = difference
        warnings = [
          "Out of balance: the difference reaches {phrase} at lift {at + 1}, with 20.0 t allowed.",
        ]
      }
    }

    expect tab.texts(css("#sheet-{call} .overbalance")) == warnings
  }
}

fn differences(tab: BrowserTab, call: Int) -> List<Text> {
  sheet(tab, call).map(it => "{it.move} {it.code}: {it.difference}")
}

test "the crane fills one stack before it clears another, on the sheet and in Play" {
  set_time_limit(120s)
  tab = open_plan(short_unpowered_plan([
    [dry("A", 0, 1, weight: 25.0), dry("C", 1, 2, weight: 25.0)],
    [dry("B", 0, 1, weight: 25.0), dry("D", 1, 2, weight: 25.0)],
    [dry("E", 0, 2, weight: 25.0)],
    [dry("F", 0, 2, weight: 25.0)],
  ]))
  expect tab.is_visible("In balance after every lift.")
  go_to_port(tab, 2)
  for made in ["Discharge A", "Load C", "Discharge B", "Load D"] {
    tab.click("Next lift")
    expect tab.has_text(css(".call hgroup p"), made)
  }

  tab.click("Crane sheets")
  expect differences(tab, 2) == [
    "Discharge A: 25.0 t to starboard",
    "Load C: Level",
    "Discharge B: 25.0 t to starboard",
    "Load D: Level",
  ]
  expect tab.count(css(".overbalance")) == 0
}

test "the usual order is kept if it reaches just the allowed difference" {
  orders = ["A", "B", "C", "D"].map(code => List.filled(1, dry(code, 0, 1, weight: 15.0)))
  tab = open_plan(short_unpowered_plan(orders))
  tab.click("Crane sheets")
  expect differences(tab, 1) == [
    "Load A: 15.0 t to port",
    "Load B: 30.0 t to port",
    "Load C: 15.0 t to port",
    "Load D: Level",
  ]
  expect tab.count(css(".over, .overbalance")) == 0
}

test "a call that has to go over goes least far, and is warned of though no leg is out" {
  set_time_limit(120s)
  tab = open_plan(
    short_unpowered_plan(
      [[dry("A", 0, 1, weight: 25.0)], [dry("B", 0, 1, weight: 20.0)]],
      tolerance: 10.0,
    )
  )
  expect tab.is_visible("In balance on every leg.")
  expect tab.is_visible("Out of balance during the lifts at Hamburg, Rotterdam.")
  tab.click(css(".checks button", text: "Rotterdam"))
  expect tab.is_visible("Rotterdam, lift 1 of 2")

  tab.click("Crane sheets")
  tab.set_printing(true)
  expect differences(tab, 1) == ["Load B: 20.0 t to starboard OVER", "Load A: 5.0 t to port"]
  expect differences(tab, 2) == ["Discharge A: 20.0 t to starboard OVER", "Discharge B: Level"]
  warning =
    "Out of balance: the difference reaches 20.0 t to starboard at lift 1, with 10.0 t allowed."
  expect [1, 2, 3].map(call => tab.texts(css("#sheet-{call} .overbalance")))
    == [[warning], [warning], []]
}

test "a call isn't warned of for how the ship arrives, or if it has no lifts" {
  tab = open_plan(short_unpowered_plan([[dry("A", 0, 2, weight: 40.0)], []]))
  tab.click("Crane sheets")
  expect [1, 2, 3].map(call => tab.count(css("#sheet-{call} .overbalance"))) == [1, 0, 0]
}
