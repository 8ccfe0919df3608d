import ./rules/container { Tonnes }
import ./rules/fixtures { Booking, dealt_plan, reefer }
import ./rules/manifest
import ./rules/stowing { stow_all }

// A dealt plan has one stack on each side, and allows 20 t.
fn difference(plan: Plan, leg: Int) -> Tonnes {
  weights = plan.stacks.map(stack => stack.pile(leg).sum(container => container.weight))
  (weights[0] - weights[2]).abs()
}

fn says(text: Str, opening: Str, port: Port) -> Bool {
  text.split_text(". ").list().any(it => it.starts_with(opening) and it.contains(port.name))
}

test "a change names just the legs that go out, go further out or come back" (
  first: List<Booking>,
  second: List<Booking>,
) {
  (before, after) = (dealt_plan(first), dealt_plan(each(second, first + second)))
  text = effect(before, after)
  for leg, port in before.voyage.ports {
    (was, now) = (difference(before, leg), difference(after, leg))
    expect says(text, "Out of balance", port) == (was <= 20.0 < now)
    expect says(text, "Further out of balance", port) == (20.0 < was < now)
    expect says(text, "Back in balance", port) == (now <= 20.0 < was)
  }
}

test "stowing gives its effect if any cargo is stowed, and says if any is left" (
  bookings: List<Booking>,
) {
  // The bay has power for six.
  reefers = List.filled_by(each(0, 7), number => reefer("R{number}", 0, 1))
  before = manifest.added(manifest.all_ashore(dealt_plan(bookings)), reefers)
  after = stow_all(before)
  text = stowed(before, after)
  expect text.contains(effect(before, after)) == (after != before)
  if not before.quay.is_empty() {
    expect text.contains("No stack has") == not after.quay.is_empty()
  }
}
