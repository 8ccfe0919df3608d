import ./blocking { count_rehandles }
import ./fixtures { Booking, FewPorts, cargo_from, codes, dry, roomy }

fn describe(lifts: [Lift]) -> List<Text> {
  lifts.map(lift => "{lift.kind.label} {lift.container.code} {lift.stack}/{lift.tier}")
}

test "the crane clears from the top tier down, and then fills from the bottom up" {
  stacks = [
    Stack(roomy, [dry("A", 0, 1), dry("B", 0, 2), dry("C", 1, 2)]),
    Stack(roomy, [dry("D", 0, 2), dry("E", 0, 1), dry("F", 0, 1)]),
  ]

  lifts = tier_by_tier(stacks, 1)
  expect describe(lifts) == [
    "Discharge F 1/2", "Lift off B 0/1", "Discharge E 1/1", "Discharge A 0/0",
    "Put back B 0/0", "Load C 0/1",
  ]
  expect piles_during(stacks, 1, lifts[..2]).map(pile => codes(pile)) == ["A", "D E"]
  expect tier_by_tier(stacks, 3).is_empty()
}

fn stack_of(prefix: Str, bookings: [Booking]) -> Stack {
  Stack(roomy, cargo_from(prefix, bookings[..min(bookings.size, max_tiers)]))
}

test "a stack is always the lower part of how it arrives or how it sails" (
  left: List<Booking>,
  right: List<Booking>,
  port: FewPorts,
) {
  stacks = [stack_of("L", left), stack_of("R", right)]
  lifts = tier_by_tier(stacks, port)
  for done in 0..=lifts.size {
    for at, pile in piles_during(stacks, port, lifts[..done]) {
      expect [port - 1, port].any(leg => {
        whole = stacks[at].pile(leg)
        pile.size <= whole.size and pile == whole[..pile.size]
      })
    }
  }

  expect piles_during(stacks, port, lifts) == stacks.map(stack => stack.pile(port))
}

test "the crane lifts off as many containers as are counted" (bookings: List<Booking>) {
  stack = stack_of("C", bookings)
  lifts = [0, 1, 2, 3, 4].flat_map(port => tier_by_tier([stack], port))
  expect lifts.count(lift => lift.kind == :lift_off) == count_rehandles(stack.order)
  expect lifts.count(lift => lift.kind == :load) == stack.order.size
  expect lifts.count(lift => lift.kind == :discharge) == stack.order.size
}

test "cargo that sails on is always either aboard or set aside" (
  bookings: List<Booking>,
  port: FewPorts,
) {
  stack = stack_of("C", bookings)
  lifts = tier_by_tier([stack], port)
  for done in 0..=lifts.size {
    staying = piles_during([stack], port, lifts[..done])[0].filter(it => it.passes(port))
    expect staying + set_aside(lifts[..done]).reversed()
      == stack.order.filter(it => it.passes(port))
  }
}
