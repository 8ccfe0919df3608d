// Fits a plan's cargo into its stacks again, after a change that may have left them too little
// room. Later cargo that no longer fits goes back to the quay.
import ./container { Container, PortIndex }
import ./history { has_same_shipped, open_calls_make_no_history }
import ./plan {
  Plan, Voyage, cargo_of, can_wait, has_same_limits, has_same_past, is_bookable, max_stacks,
}
import ./room { Alteration, Cause, refilled }
import ./stack { Breach, Rating, Stack, fits }

// A plan after such a change. `evicted` has what went back to the quay. If that's the container
// that was corrected, `breach` has the stack that could no longer take it, and why.
pub data Refit { plan: Plan, evicted: List<Container> = [], breach: (Size, Breach)? = none }

pub spec fn has_ratings(stacks: [Stack], ratings: [Rating]) -> Bool {
  stacks.size == ratings.size and every at, stack in stacks { stack.rating == ratings[at] }
}

// The correction would alter this call, which is closed.
pub data MustReopen { call: PortIndex }

fn is_same_but_for_destination(a: Container, b: Container) -> Bool {
  (a.code, a.weight, a.from, a.is_reefer) == (b.code, b.weight, b.from, b.is_reefer)
}

// Corrects a shipped container. It keeps its place, and only its destination can change.
pub fn redirected(plan: Plan, original: Container, container: Container) -> Refit {
  require plan.is_shipped(original) and plan.cargo().has(original)
  claim succeeds
    == (container == original
      or (is_same_but_for_destination(original, container)
        and original.to >= plan.voyage.closed_calls
        and plan.voyage.closed_calls <= container.to < plan.voyage.ports.size))
  claim if succeeds {
    has_same_limits(result.plan, plan) and has_same_past(result.plan, plan)
  }

  claim if succeeds {
    is_permutation(
      cargo_of(result.plan.stacks, result.plan.quay),
      amended(cargo_of(plan.stacks, plan.quay), original, container),
    )
  }

  if container == original { return Refit { plan } }

  call = if is_same_but_for_destination(original, container) {
    min(original.to, container.to)
  } else {
    min(original.from, container.from)
  }

  if plan.is_closed(call) { fail MustReopen { call } }

  orders =
    plan.stacks.map(stack => stack.order.map(it => if it == original { container } else { it }))
  earlier = Map.of([original], it => (Text(it.code), it))
  proof only_one_amended(plan, orders, original, container)
  sent = restacked(
    plan.voyage,
    plan.stacks.map(stack => stack.rating),
    orders,
    plan.quay,
    :new_trips(earlier),
  )
  proof open_calls_make_no_history(sent.plan.stacks, orders, plan.stacks, plan.voyage.closed_calls)
  sent
}

spec fn amended(cargo: [Container], original: Container, container: Container) -> [Container] {
  cargo.map(it => if it == original { container } else { it })
}

proof fn only_one_amended(
  plan: Plan,
  orders: [List<Container>],
  original: Container,
  container: Container,
) {
  require plan.is_shipped(original)
    and cargo_of(plan.stacks, plan.quay).has(original)
    and container.code == original.code
  require orders.size == plan.stacks.size
  require every at, stack in plan.stacks { orders[at] == amended(stack.order, original, container) }

  spec cargo = orders.flat_map(order => order) + plan.quay
  claim cargo == amended(cargo_of(plan.stacks, plan.quay), original, container)
  claim is_bookable(cargo, plan.voyage) == (container.to < plan.voyage.ports.size)

  amended_in_bay(orders, plan.stacks, original, container)
}

proof fn amended_in_bay(
  orders: [List<Container>],
  stacks: [Stack],
  original: Container,
  container: Container,
) {
  require orders.size == stacks.size
  require every at, stack in stacks { orders[at] == amended(stack.order, original, container) }
  claim orders.flat_map(order => order)
    == amended(stacks.flat_map(stack => stack.order), original, container)

  if stacks.size > 0 {
    amended_in_bay(orders[..orders.size - 1], stacks[..stacks.size - 1], original, container)
  }
}

// The stack has all of the order that couldn't be evicted, and is that order if it fits.
spec fn is_refilled(stack: Stack, order: [Container], change: Alteration) -> Bool {
  has_same_shipped(stack.order, order, change.closed_calls)
    and order.all(it => change.may_evict(it) or stack.order.has(it))
    and if fits(stack.rating, order) and change.keeps_order() { stack.order == order }
}

spec fn all_fit(ratings: [Rating], orders: [List<Container>]) -> Bool {
  ratings.size == orders.size and every at, order in orders { fits(ratings[at], order) }
}

// There may be more ratings than orders, or fewer.
pub fn restacked(
  voyage: Voyage,
  ratings: [Rating],
  orders: [List<Container>],
  quay: [Container],
  cause: Cause,
) -> Refit {
  proved require can_wait(quay, voyage)
    and (voyage.closed_calls == 0 or ratings.size == orders.size)
  spec cargo = orders.flat_map(order => order) + quay
  spec change = Alteration { cause, closed_calls: voyage.closed_calls }
  claim succeeds
    == (1 <= ratings.size <= max_stacks
      and voyage.ports.all_distinct(port => port.code)
      and voyage.closed_calls < voyage.ports.size
      and is_bookable(cargo, voyage))
  claim if succeeds {
    result.plan.voyage == voyage and has_ratings(result.plan.stacks, ratings)
  }

  claim if succeeds {
    is_permutation(cargo_of(result.plan.stacks, result.plan.quay), cargo)
  }

  claim if succeeds { result.plan.quay == quay + result.evicted }
  claim if succeeds {
    every at in 0..min(ratings.size, orders.size) {
      is_refilled(result.plan.stacks[at], orders[at], change)
    }
  }

  claim if succeeds and change.keeps_order() and all_fit(ratings, orders) {
    result.evicted.is_empty()
  }

  alteration = Alteration { cause, closed_calls: voyage.closed_calls }
  var stacks = List<Stack>(), evicted = List<Container>()
  for at, rating in ratings {
    invariant has_ratings(stacks, ratings[..at]) and can_wait(evicted, voyage)
    invariant every done in 0..min(at, orders.size) {
      is_refilled(stacks[done], orders[done], change)
    }

    invariant is_permutation(
      cargo_of(stacks, evicted),
      orders[..min(at, orders.size)].flat_map(order => order),
    )
    invariant if change.keeps_order() and all_fit(ratings, orders) { evicted.is_empty() }

    stacks.push(
      if at < orders.size {
        refilled(rating, orders[at], alteration, edit evicted)
      } else {
        Stack.empty(rating)
      }
    )
  }

  evicted.append(orders[min(ratings.size, orders.size)..].flat_map(order => order))
  prove is_permutation(cargo_of(stacks, quay + evicted), cargo)
  proof permutation_distinct(cargo_of(stacks, quay + evicted), cargo, container => container.code)
  Refit { plan: Plan(voyage, stacks, quay + evicted), evicted }
}
