// The examples in README.md, as it gives them.
import test_tabs { css }
import ./rules/correcting { corrected }
import ./rules/fixtures { dry, layout, rated_plan, reefer, unpowered }
import ./rules/placing { Slot, place }
import ./rules/stack { Rating }
import ./state/holding { pick_up, put_in_slot, slot_point }
import ./steps { choose_file, extra_lifts, open_window, sheet, wait_for_slide }

const cargo_list = """
  container,tonnes,from,to,reefer
  DEMO 1,18,HAM,RTM,no
  DEMO 2,24,HAM,LIS,no
  DEMO 3,21.5,HAM,LIS,yes
  DEMO 4,12,RTM,LIS,no
  """

test "a cargo list is imported, stowed, improved and printed" with test_tabs {
  set_time_limit(180s)
  tab = open_window(1440, 900)
  for button in ["Plan", "Remove all the cargo", "Remove", "Cargo"] { tab.click(button) }

  choose_file(tab, ".import", cargo_list)
  expect tab.is_visible("Added 4 containers to the quay.")

  tab.click("Bay plan")
  pick_up(tab, :drag, "DEMO 1")
  put_in_slot(tab, :drag, 6, 1)
  wait_for_slide()
  pick_up(tab, :drag, "DEMO 2")
  (x, y) = slot_point(tab, 6, 2)
  tab.point_at(css("#stack-6"), x, y)
  wait_for_slide()
  expect tab.is_visible("Adds 1 extra lift. Out of balance leaving Hamburg.")
  tab.pointer_up()

  tab.click("Stow the rest for me")
  expect tab.is_visible(
    "Stowed 2 containers. No change in extra lifts. Back in balance leaving Hamburg."
  )
  expect tab.texts(css(".suggestions :is(.painted, .gain)"))
    == ["DEMO 1", "DEMO 2", "Saves 1 extra lift"]
  tab.click("Apply suggestion 1")
  expect extra_lifts(tab) == 0

  tab.click("Crane sheets")
  lines = sheet(tab, 1).map(it => {
    [it.lift, it.move, it.code, it.stack, it.tier, it.tonnes, it.to, it.difference, it.note].join(
      "|"
    )
  })

  expect lines == [
    "1|Load|DEMO 3|2|1|21.5|LIS|21.5 t to port|Plug in",
    "2|Load|DEMO 2|6|1|24.0|LIS|2.5 t to starboard|",
    "3|Load|DEMO 1|6|2|18.0|RTM|20.5 t to starboard|",
  ]
  expect tab.texts(css("#sheet-1 .sailing"))
    == ["On sailing: 20.5 t heavy to starboard, within the 30.0 t allowed."]
}

test "a stack's hidden order decides whether a reefer that's sent further keeps its place" {
  (a, b) = (reefer("A", 0, 1), dry("B", 1, 2))
  (drops, expected) = each(([a, b], "A B"), ([b, a], "B | quay: A"))
  var plan = rated_plan([[]], Rating { ..unpowered, sockets: 1 }, quay: [a, b])
  for it in drops {
    plan = place(plan, it.code, Slot { leg: it.from, stack: 0, tier: 0 })
  }

  expect layout(corrected(plan, "A", reefer("A", 0, 2)).plan) == expected
}
