import ./rules/container { Tonnes }
import ./rules/fixtures { Booking, dealt_plan, dry, left_hamburg, reefer, roomy_plan }
import ./rules/manifest
import ./rules/stowing { stow_all }

// A dealt plan has one stack on each side, and allows 20 t.
fn difference(plan: Plan, leg: Int) -> Tonnes {
  weights = plan.stacks.map(stack => stack.pile(leg).sum(container => container.weight))
  (weights[0] - weights[2]).abs()
}

fn says(text: Str, opening: Str, port: Port) -> Bool {
  text.split_text(". ").list().any(it => it.starts_with(opening) and it.contains(port.name))
}

test "a change names just the legs that go out, go further out or come back" (
  first: List<Booking>,
  second: List<Booking>,
) {
  (before, after) = (dealt_plan(first), dealt_plan(each(second, first + second)))
  text = effect(before, after)
  for leg, port in before.voyage.ports {
    (was, now) = (difference(before, leg), difference(after, leg))
    expect says(text, "Out of balance", port) == (was <= 20.0 < now)
    expect says(text, "Further out of balance", port) == (20.0 < was < now)
    expect says(text, "Back in balance", port) == (now <= 20.0 < was)
  }
}

test "stowing gives its effect if any cargo is stowed, and says if any is left" (
  bookings: List<Booking>,
) {
  // The bay has power for six.
  reefers = List.filled_by(each(0, 7), number => reefer("R{number}", 0, 1))
  before = manifest.added(manifest.all_ashore(dealt_plan(bookings)), reefers)
  after = stow_all(before)
  text = stowed(before, after)
  expect text.contains(effect(before, after)) == (after != before)
  if not before.quay.is_empty() {
    expect text.contains("No stack has") == not after.quay.is_empty()
  }
}

fn numbered(count: Size) -> List<Container> { List.filled_by(count, at => dry("C{at + 1}", 0, 1)) }

test "a refusal to sail names ten containers, and counts any more" {
  (count, ending) = each((10, ""), (11, " and 1 more"), (80, " and 70 more"))
  plan = roomy_plan([[]], quay: [dry("LATER", 1, 2)] + numbered(count))
  ten = "C1, C2, C3, C4, C5, C6, C7, C8, C9, C10"
  expect cannot_sail(plan, :missed_ship(plan.quay[1]))
    == "The ship can't sail from Port A yet. Stow or remove {ten}{ending}."
}

test "making room under way still names every container that went" {
  done = Refit { plan: left_hamburg([]), evicted: numbered(12) }
  expect evicted(done).contains("C10, C11, C12 no longer fitted")
}
