import test_tabs { css, open_tab, wait }
import ../rules/fixtures { dry, layout, roomy_plan, short_unpowered_plan, under_way }
import ../rules/sample { sample_plan }
import ../steps {
  carry, go_to_port, move_card, open_plan, open_window, pile, save_elsewhere, saved_plan,
}

with test_tabs

test "a card from the quay is dragged into the middle of a stack" {
  tab = open_tab("/")
  tab.resize(1440, 900)
  tab.point_at("Move KTWU 7061", 30.0, 30.0)
  tab.pointer_down()
  column = tab.bounding_box(css("#stack-4"))
  for x in [40.0, 30.0, 20.0] {
    tab.point_at(css("#stack-4"), x, column.height - 155.0)
    wait(50ms)
  }

  expect tab.is_visible("Leaving Rotterdam")
  expect tab.is_visible("Adds 1 extra lift. Back in balance leaving Rotterdam, Le Havre.")
  tab.pointer_up()
  expect pile(tab, 4) == "4084 4205 7061 4426"
  expect tab.texts(css("#port-3 .rehandles")) == ["4 extra lifts"]
}

test "moving a blocker down saves what the preview said" {
  tab = open_tab("/")
  carry(tab, "KTWU 6280", "down")
  expect tab.is_visible("Saves 1 extra lift.")
  tab.press("space")
  expect pile(tab, 6) == "6023 6280 6154"
  expect tab.texts(css("#port-2 .rehandles")) == ["3 extra lifts"]
}

test "a drop that breaks a limit is refused, with the reason" {
  tab = open_tab("/")
  move_card(tab, "ICEU 5067", "up")
  expect tab.is_visible("Not moved. Stack 5 would have no power for ICEU 5067 leaving Hamburg.")
  move_card(tab, "KTWU 2148", "left")
  expect tab.is_visible(
    "Not moved. Stack 1 would weigh 73.5 t leaving Hamburg, over its 70.0 t limit."
  )
  move_card(tab, "KTWU 2364", "left")
  move_card(tab, "KTWU 2291", "left")
  expect tab.is_visible("Not moved. Stack 1 would be more than 4 high leaving Hamburg.")
  expect [1, 2, 5].map(stack => pile(tab, stack))
    == ["1042 1187 1253 2364", "2075 2148 2291", "5067 5192 5218"]
}

test "Escape puts a card back" {
  tab = open_tab("/")
  carry(tab, "KTWU 6280", "left")
  tab.press("escape")
  expect pile(tab, 6) == "6023 6154 6280" and pile(tab, 5) == "5067 5192 5218"
}

test "a stack settles when its bottom card goes to the quay" {
  tab = open_tab("/")
  carry(tab, "KTWU 6023", "right")
  verdict = "It won't sail until it's given a place again. Out of balance leaving Hamburg. "
    + "Further out of balance leaving Rotterdam, Le Havre."
  expect tab.is_visible(verdict) and tab.texts(css(".drop-verdict")) == [verdict]
  tab.press("space")
  expect pile(tab, 6) == "6154 6280"
  expect steps.quay(tab) == ["KTWU 7061", "KTWU 6023", "ICEU 7114", "KTWU 7246"]
  expect tab.texts(css(".waiting")) == ["1 to stow", "3 to stow"]
}

test "changing port while a card is held moves nothing" {
  tab = open_tab("/")
  carry(tab, "KTWU 6154", "left")
  go_to_port(tab, 4)
  go_to_port(tab, 2)
  expect pile(tab, 6) == "6023 6154 6280"
}

test "a held card can't be dropped into a call that's half done" {
  tab = open_tab("/")
  carry(tab, "KTWU 5218", "right up")
  tab.press("l")
  tab.press("space")
  expect tab.is_visible("Not moved. The crane is partway through this call.")
  expect tab.is_disabled("Undo")
}

test "a held card can't be dropped into a bay that it isn't aboard" {
  set_time_limit(120s)
  tab = open_window(1440, 900)
  carry(tab, "KTWU 7061", "left")
  for _ in 0..21 { tab.press("j") }

  reason = "KTWU 7061 isn't aboard at this point."
  expect tab.is_visible("Arriving at Rotterdam") and tab.texts(css(".drop-verdict")) == [reason]
  tab.press("space")
  expect tab.is_visible("Not moved. {reason}") and tab.is_disabled("Undo")
}

test "a drop that upsets the balance is warned of, and allowed" {
  tab = open_plan(roomy_plan([[dry("A", 0, 2, weight: 10.1)], [dry("B", 0, 1)]]))
  carry(tab, "B", "left")
  expect tab.is_visible("No change in extra lifts. Out of balance leaving Port A.")
  tab.press("space")
  expect layout(saved_plan(tab)) == "A B | "
}

test "a drop that takes a leg further out of balance is warned of, and allowed" {
  heavy = ["A", "B"].map(code => dry(code, 0, 1, weight: 25.0))
  tab = open_plan(short_unpowered_plan([heavy, [dry("C", 0, 1)]]))
  carry(tab, "C", "left")
  expect tab.is_visible("No change in extra lifts. Further out of balance leaving Hamburg.")
  tab.press("space")
  expect layout(saved_plan(tab)) == "A B C | "
}

test "a held card doesn't undo what another tab does meanwhile" {
  set_time_limit(120s)
  (a, b, held) = (dry("A", 0, 1), dry("B", 0, 1), dry("Held", 0, 1))
  tab = open_plan(roomy_plan([[held], [a, b]]))
  carry(tab, "Held", "right down down")

  (changed, expected) = each(
    (roomy_plan([[held], []]), " | Held"),
    (roomy_plan([[], [a, b]]), " | A B"),
    (roomy_plan([[dry("Held", 1, 2)], [a, b]]), "Held | A B"),
    (roomy_plan([[held]]), " | quay: Held"),
  )
  save_elsewhere(tab, changed)
  tab.press("space")
  expect layout(saved_plan(tab)) == expected
}

test "a shipped container can't be moved, put on the quay or removed, and its port is named" {
  set_time_limit(120s)
  tab = open_plan(under_way(sample_plan(), 1))
  reason = "KTWU 1253 was loaded at Hamburg, and the ship has sailed from there."
  carry(tab, "KTWU 1253", "")
  expect tab.texts(css(".drop-verdict")) == [reason]
  for key in each("down", "right", "right right right right right right").words() { tab.press(key) }

  tab.press("space")
  expect tab.is_visible("Not moved. {reason}")
  tab.click("Cargo")
  tab.click("Remove KTWU 1253")
  expect tab.is_visible("Not removed. {reason}") and tab.is_disabled("Undo")
}

test "later cargo can be dropped beneath a shipped container, which then blocks" {
  tab = open_plan(under_way(short_unpowered_plan([[dry("A", 0, 2), dry("B", 1, 2)]]), 1))
  go_to_port(tab, 2)
  tab.click("Departure")
  move_card(tab, "B", "down")
  expect pile(tab, 1) == "B A" and tab.texts(css(".blocking .code")) == ["A"]
}
