// Gives many containers new weights at once.
import ./container { Container, Weight }
import ./history { has_same_shipped, later_cargo_makes_no_history }
import ./plan { Plan, Voyage, can_wait, cargo_of, has_same_limits, has_same_past }
import ./stack { Rating, Stack, fits }

// Each is under its container's number, as the plan spells it.
pub type Weights = Map<Text, Weight>

// `evicted` has the containers that had become too heavy for their stacks, and are now on the quay.
pub data Reweighing { plan: Plan, changed: Size, already_right: Size, evicted: List<Container> }

// These shipped containers would get new weights, which would alter the calls that are closed.
pub data AlreadySailed { cargo: List<Container> }

fn weighed(container: Container, weights: Weights) -> Container {
  claim (result.code, result.from, result.to, result.is_reefer)
    == (container.code, container.from, container.to, container.is_reefer)
  claim if weights.get(container.code) is some(weight) {
    result.weight == weight
  } else {
    result == container
  }

  Container { ..container, weight: weights.get(container.code) else container.weight }
}

fn is_changed(container: Container, weights: Weights) -> Bool {
  claim result == (weighed(container, weights) != container)

  weights.get(container.code) is some(weight) and weight != container.weight
}

fn is_confirmed(container: Container, weights: Weights) -> Bool {
  claim result == (weights.has(container.code) and weighed(container, weights) == container)

  weights.get(container.code) == container.weight
}

fn is_heavier(container: Container, weights: Weights) -> Bool {
  claim result == (weights.get(container.code) is some(weight) and weight > container.weight)

  weighed(container, weights).weight > container.weight
}

spec fn all_weighed(cargo: [Container], weights: Weights) -> [Container] {
  cargo.map(it => weighed(it, weights))
}

// A stack that can take its new weights is as it was. One that can't loses only what got heavier.
spec fn keeps_places(after: Stack, before: Stack, weights: Weights) -> Bool {
  order = all_weighed(before.order, weights)
  (if fits(before.rating, order) { after.order == order })
    and before.order.all(it => is_heavier(it, weights) or after.order.has(weighed(it, weights)))
}

// As with a correction by hand, a weight isn't refused for breaking a stack's limit.
pub fn reweighed(plan: Plan, weights: Weights) -> Reweighing {
  spec cargo = cargo_of(plan.stacks, plan.quay)
  claim succeeds == spares_shipped(cargo, weights, plan.voyage)
  claim if succeeds {
    has_same_limits(result.plan, plan) and has_same_past(result.plan, plan)
  }

  claim if succeeds {
    is_permutation(cargo_of(result.plan.stacks, result.plan.quay), all_weighed(cargo, weights))
  }

  claim if succeeds {
    result.plan.quay == all_weighed(plan.quay, weights) + result.evicted
      and every at, stack in plan.stacks { keeps_places(result.plan.stacks[at], stack, weights) }
  }

  claim if succeeds {
    result.changed == cargo.count(it => is_changed(it, weights))
      and result.already_right == cargo.count(it => is_confirmed(it, weights))
  }

  claim if succeeds and changes_none(cargo, weights) { result.plan == plan }

  refuse_shipped(plan, weights)

  var stacks = List<Stack>(), evicted = List<Container>()
  for at, stack in plan.stacks {
    invariant stacks.size == at and can_wait(evicted, plan.voyage)
    invariant is_permutation(
      cargo_of(stacks, evicted),
      all_weighed(cargo_of(plan.stacks[..at], []), weights),
    )
    invariant if changes_none(cargo, weights) { stacks == plan.stacks[..at] and evicted.is_empty() }

    invariant every done in 0..at {
      stacks[done].rating == plan.stacks[done].rating
        and keeps_places(stacks[done], plan.stacks[done], weights)
        and has_same_shipped(stacks[done].order, plan.stacks[done].order, plan.voyage.closed_calls)
    }

    stacks.push(reweighed_stack(stack, weights, plan.voyage, edit evicted))
  }

  proof later_cargo_makes_no_history(stacks, plan.stacks, plan.voyage.closed_calls)
  quay = plan.quay.map(it => weighed(it, weights)) + evicted
  prove plan.stacks[..plan.stacks.size] == plan.stacks
  proof weighed_with_quay(stacks, evicted, plan, weights)
  prove is_permutation(cargo_of(stacks, quay), all_weighed(cargo, weights))
  proof permutation_distinct(cargo_of(stacks, quay), all_weighed(cargo, weights), it => it.code)
  updated = Plan(plan.voyage, stacks, quay) catch _ {
    prove false  // This is never reached.
    panic("weights can't make a plan flawed")
  }

  changed = plan.cargo().count(it => is_changed(it, weights))
  already_right = plan.cargo().count(it => is_confirmed(it, weights))
  Reweighing { plan: updated, changed, already_right, evicted }
}

proof fn weighed_with_quay(stacks: [Stack], evicted: [Container], plan: Plan, weights: Weights) {
  require is_permutation(cargo_of(stacks, evicted), all_weighed(cargo_of(plan.stacks, []), weights))
  claim is_permutation(
    cargo_of(stacks, all_weighed(plan.quay, weights) + evicted),
    all_weighed(cargo_of(plan.stacks, plan.quay), weights),
  )
}

spec fn changes_none(cargo: [Container], weights: Weights) -> Bool {
  cargo.all(it => not is_changed(it, weights))
}

spec fn spares_shipped(cargo: [Container], weights: Weights, voyage: Voyage) -> Bool {
  cargo.all(it => not (it.is_shipped(voyage.closed_calls) and is_changed(it, weights)))
}

fn refuse_shipped(plan: Plan, weights: Weights) {
  claim succeeds == spares_shipped(cargo_of(plan.stacks, plan.quay), weights, plan.voyage)
  claim if succeeds {
    every stack in plan.stacks { spares_shipped(stack.order, weights, plan.voyage) }
  }

  cargo = plan.cargo().filter(it => plan.is_shipped(it) and is_changed(it, weights))
  if not cargo.is_empty() { fail AlreadySailed { cargo } }
}

fn reweighed_stack(
  stack: Stack,
  weights: Weights,
  voyage: Voyage,
  edit evicted: List<Container>,
) -> Stack {
  proved require spares_shipped(stack.order, weights, voyage) and can_wait(evicted, voyage)
  claim result.rating == stack.rating and keeps_places(result, stack, weights)
  claim is_permutation(result.order + evicted, all_weighed(stack.order, weights) + old evicted)
  claim if changes_none(stack.order, weights) { result == stack and evicted == old evicted }
  claim can_wait(evicted, voyage)
  claim has_same_shipped(result.order, stack.order, voyage.closed_calls)

  prove if changes_none(stack.order, weights) { all_weighed(stack.order, weights) == stack.order }
  if stack_of(stack.rating, stack.order.map(it => weighed(it, weights))) is some(whole) {
    return whole
  }

  // From the bottom up, one that got heavier stays if that leaves room for all that didn't.
  var kept = List<Container>()
  for at, container in stack.order {
    invariant stack.order[..at].all(it => is_heavier(it, weights) or kept.has(weighed(it, weights)))
    invariant is_permutation(kept + evicted, all_weighed(stack.order[..at], weights) + old evicted)
    invariant can_wait(evicted, voyage)
    invariant has_same_shipped(kept, stack.order[..at], voyage.closed_calls)

    now = weighed(container, weights)
    trial = copy kept + [now] + sure_to_stay(stack.order[at + 1..], weights)
    if is_heavier(container, weights) and stack_of(stack.rating, trial) is none {
      evicted.push(now)
    } else {
      kept.push(now)
    }
  }

  stack_of(stack.rating, kept) else panic("each container that was kept left room for the rest")
}

fn sure_to_stay(order: [Container], weights: Weights) -> List<Container> {
  order.filter(it => not is_heavier(it, weights)).map(it => weighed(it, weights))
}

fn stack_of(rating: Rating, order: [Container]) -> Stack? {
  Stack(rating, order) catch _ { return none }
}
