// Gives many containers new weights at once.
import ./container { Container, Weight }
import ./history { has_same_shipped, later_cargo_makes_no_history }
import ./plan { Plan, Voyage, cargo_of, has_same_limits, has_same_past }
import ./refit { Refit, is_refilled, restacked }
import ./room { Alteration, Cause }
import ./stack { Stack, fits }

// Each is under its container's number, as the plan spells it.
pub type Weights = Map<Text, Weight>

pub data Reweighing { refit: Refit, changed: Size, already_right: Size }

// These shipped containers would get new weights, which would alter the calls that are closed.
pub data AlreadySailed { cargo: List<Container> }

fn with_new_weight(container: Container, weights: Weights) -> Container {
  claim (result.code, result.from, result.to, result.is_reefer)
    == (container.code, container.from, container.to, container.is_reefer)
  claim if weights.get(container.code) is some(weight) {
    result.weight == weight
  } else {
    result == container
  }

  Container { ..container, weight: weights.get(container.code) else container.weight }
}

fn is_changed(container: Container, weights: Weights) -> Bool {
  claim result == (with_new_weight(container, weights) != container)

  weights.get(container.code) is some(weight) and weight != container.weight
}

fn is_confirmed(container: Container, weights: Weights) -> Bool {
  claim result == (weights.has(container.code) and with_new_weight(container, weights) == container)

  weights.get(container.code) == container.weight
}

fn is_heavier(container: Container, weights: Weights) -> Bool {
  claim result == (weights.get(container.code) is some(weight) and weight > container.weight)

  with_new_weight(container, weights).weight > container.weight
}

spec fn with_new_weights(cargo: [Container], weights: Weights) -> [Container] {
  cargo.map(it => with_new_weight(it, weights))
}

// A stack that can take its new weights is as it was. One that can't loses only what got heavier.
spec fn keeps_places(after: Stack, before: Stack, weights: Weights) -> Bool {
  order = with_new_weights(before.order, weights)
  (if fits(before.rating, order) { after.order == order })
    and before.order.all(
      it => is_heavier(it, weights) or after.order.has(with_new_weight(it, weights))
    )
}

// As with a correction by hand, a weight isn't refused for breaking a stack's limit.
pub fn reweighed(plan: Plan, weights: Weights) -> Reweighing {
  spec cargo = cargo_of(plan.stacks, plan.quay)
  claim succeeds == spares_shipped(cargo, weights, plan.voyage)
  claim if succeeds {
    has_same_limits(result.refit.plan, plan) and has_same_past(result.refit.plan, plan)
  }

  claim if succeeds {
    is_permutation(
      cargo_of(result.refit.plan.stacks, result.refit.plan.quay),
      with_new_weights(cargo, weights),
    )
  }

  claim if succeeds {
    result.refit.plan.quay == with_new_weights(plan.quay, weights) + result.refit.evicted
      and every at, stack in plan.stacks {
        keeps_places(result.refit.plan.stacks[at], stack, weights)
      }
  }

  claim if succeeds {
    result.changed == cargo.count(it => is_changed(it, weights))
      and result.already_right == cargo.count(it => is_confirmed(it, weights))
  }

  claim if succeeds and changes_none(cargo, weights) { result.refit.plan == plan }

  refuse_shipped(plan, weights)

  before = plan.cargo()
  cause = Cause.new_weights(heavier_codes(before, weights))
  ratings = plan.stacks.map(stack => stack.rating)
  orders = plan.stacks.map(stack => stack.order.map(it => with_new_weight(it, weights)))
  quay = plan.quay.map(it => with_new_weight(it, weights))
  proof new_weights_in_bay(orders, plan.stacks, weights)
  prove orders.flat_map(order => order) + quay == with_new_weights(cargo, weights)
  done = restacked(plan.voyage, ratings, orders, quay, cause) catch _ {
    prove false  // This is never reached.
    panic("weights can't make a plan flawed")
  }

  prove every at, stack in plan.stacks {
    keeps_places(done.plan.stacks[at], stack, weights)
      and has_same_shipped(done.plan.stacks[at].order, stack.order, plan.voyage.closed_calls)
  } by {
    refilling_keeps_places(done.plan.stacks[at], stack, weights, cause, plan.voyage)
  }

  prove if changes_none(cargo, weights) { done.plan == plan } by {
    if changes_none(cargo, weights) {
      prove quay == plan.quay
      prove every at, stack in plan.stacks { orders[at] == stack.order } by {
        prove changes_none(stack.order, weights)
      }

      prove done.evicted.is_empty()
      prove every at, stack in plan.stacks { done.plan.stacks[at] == stack }
    }
  }

  proof later_cargo_makes_no_history(done.plan.stacks, plan.stacks, plan.voyage.closed_calls)
  changed = before.count(it => is_changed(it, weights))
  already_right = before.count(it => is_confirmed(it, weights))
  Reweighing { refit: done, changed, already_right }
}

fn heavier_codes(cargo: [Container], weights: Weights) -> Set<Text> {
  proved require cargo.all_distinct(it => it.code)
  claim cargo.all(it => result.has(it.code) == is_heavier(it, weights))

  var codes = Set<Text>()
  for container in cargo {
    if is_heavier(container, weights) { codes.add(container.code) }
  }

  codes
}

proof fn new_weights_in_bay(orders: [List<Container>], stacks: [Stack], weights: Weights) {
  require orders.size == stacks.size
  require every at, stack in stacks { orders[at] == with_new_weights(stack.order, weights) }
  claim orders.flat_map(order => order)
    == with_new_weights(stacks.flat_map(stack => stack.order), weights)

  if stacks.size > 0 {
    new_weights_in_bay(orders[..orders.size - 1], stacks[..stacks.size - 1], weights)
  }
}

proof fn refilling_keeps_places(
  after: Stack,
  before: Stack,
  weights: Weights,
  cause: Cause,
  voyage: Voyage,
) {
  spec change = Alteration { cause, closed_calls: voyage.closed_calls }

  require after.rating == before.rating
  require is_refilled(after, with_new_weights(before.order, weights), change)
  require cause is :new_weights(heavier)
    and before.order.all(it => heavier.has(it.code) == is_heavier(it, weights))
  require spares_shipped(before.order, weights, voyage)

  claim keeps_places(after, before, weights)
  claim has_same_shipped(after.order, before.order, voyage.closed_calls)
}

spec fn changes_none(cargo: [Container], weights: Weights) -> Bool {
  cargo.all(it => not is_changed(it, weights))
}

spec fn spares_shipped(cargo: [Container], weights: Weights, voyage: Voyage) -> Bool {
  cargo.all(it => not (it.is_shipped(voyage.closed_calls) and is_changed(it, weights)))
}

fn refuse_shipped(plan: Plan, weights: Weights) {
  claim succeeds == spares_shipped(cargo_of(plan.stacks, plan.quay), weights, plan.voyage)
  claim if succeeds {
    every stack in plan.stacks { spares_shipped(stack.order, weights, plan.voyage) }
  }

  cargo = plan.cargo().filter(it => plan.is_shipped(it) and is_changed(it, weights))
  if not cargo.is_empty() { fail AlreadySailed { cargo } }
}
