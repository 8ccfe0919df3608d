import random
import ./container { Tonnes }
import ./fixtures {
  Booking, codes, dealt_plan, dry, layout, left_hamburg, rated_plan, roomy_plan, under_way,
  unpowered,
}
import ./stack { Rating }

const fifty_tonnes = Rating { ..unpowered, limit: 50.0 }

fn weights_of(listed: [(Str, Weight)]) -> Weights { Map.of(listed, it => (Text(it.0), it.1)) }

// It weighs 40 t.
fn three_high() -> Plan {
  rated_plan([[dry("A", 0, 1), dry("B", 0, 1), dry("C", 0, 1, weight: 20.0)]], fifty_tonnes)
}

test "listed containers take their weights where they are, and the rest keep theirs" {
  plan = roomy_plan([[dry("A", 0, 1), dry("B", 0, 1), dry("C", 0, 1)]], quay: [dry("D", 1, 2)])
  done = reweighed(plan, weights_of([("A", 12.0), ("C", 10.0), ("D", 9.0)]))
  expect layout(done.refit.plan) == "A B C | quay: D"
  expect done.refit.plan.cargo().map(it => "{it.weight}") == ["12.0", "10.0", "10.0", "9.0"]
  expect (done.changed, done.already_right) == (2, 1)
}

test "a stack may reach its limit, and beyond that only the container that got heavier goes" {
  expect layout(reweighed(three_high(), weights_of([("A", 20.0)])).refit.plan) == "A B C"
  done = reweighed(three_high(), weights_of([("A", 20.2), ("C", 19.9)]))
  expect layout(done.refit.plan) == "B C | quay: A"
    and done.refit.evicted == [dry("A", 0, 1, weight: 20.2)]
}

test "a stack is judged with all of the new weights" {
  done = reweighed(three_high(), weights_of([("A", 35.0), ("C", 5.0)]))
  expect layout(done.refit.plan) == "A B C"
}

test "of two that can't both stay, the lower does" {
  done = reweighed(three_high(), weights_of([("B", 16.0), ("A", 16.0)]))
  expect layout(done.refit.plan) == "A C | quay: B"
}

test "a shipped container can be listed only with the weight that it has" {
  (a, b) = (dry("A", 0, 2), dry("B", 1, 2))
  plan = left_hamburg([b, a], rating: fifty_tonnes)
  expect reweighed(plan, weights_of([("A", each(9.9, 10.1)), ("B", 5.0)])) fails AlreadySailed {
    cargo: [a],
  }

  expect layout(reweighed(plan, weights_of([("A", 10.0), ("B", 41.0)])).refit.plan) == "A | quay: B"
}

fn is_overweight(cargo: [Container], rating: Rating) -> Bool {
  [0, 1, 2, 3].any(leg => cargo.filter(it => it.is_aboard(leg)).sum(it => it.weight) > rating.limit)
}

test "only heavier containers go, and none that could have stayed with the rest" (
  bookings: List<Booking>,
  seed: u64,
) {
  var dice = random.new(seed), weights = Map<Text, Weight>()
  plan = under_way(dealt_plan(bookings), dice.below(2))
  for it in plan.cargo() {
    if plan.is_shipped(it) or dice.below(3) == 0 { continue }
    weights[it.code] = Tonnes.units(1 + dice.below(600))
  }

  done = reweighed(plan, weights)
  expect done.refit.plan.cargo().size == plan.cargo().size
  expect codes(done.refit.plan.quay) == codes(plan.quay + done.refit.evicted)
  for it in plan.cargo() {
    weight = weights.get(it.code) else it.weight
    expect done.refit.plan.container(it.code) == Container { ..it, weight }
  }

  for at, stack in plan.stacks {
    kept = done.refit.plan.stacks[at].order
    expect codes(kept)
      == codes(stack.order.filter(it => done.refit.plan.spot_of(it.code) is not none))
    for was in stack.order {
      gone = done.refit.evicted.first_where(it => it.code == was.code) else continue
      expect gone.weight > was.weight and is_overweight(kept + [gone], stack.rating)
    }
  }
}
