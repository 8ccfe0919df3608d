// Changes the bay, the route or a shipped container's destination, under a plan that already has
// cargo. Later cargo that no longer fits goes back to the quay.
import ./container { Container, PortIndex, Tonnes }
import ./history { has_same_shipped, later_cargo_makes_no_history, open_calls_make_no_history }
import ./plan {
  Plan, Port, Voyage, cargo_of, can_wait, has_same_cargo, has_same_limits, has_same_past,
  is_bookable, max_stacks,
}
import ./room { Past, refilled }
import ./stack { Breach, Limit, Rating, Stack, aboard, can_carry, find_fault, fits }

// What can't change, since that would alter a call that's closed.
pub type Settled =
  | stack_count
  | tolerance
  | limit(stack: Size, rating: Rating, breach: Breach)
  | call(PortIndex)

spec fn has_ratings(stacks: [Stack], ratings: [Rating]) -> Bool {
  stacks.size == ratings.size and every at, stack in stacks { stack.rating == ratings[at] }
}

// The ship could have sailed from each closed call as it did, and with the same balance.
spec fn suits_past(plan: Plan, ratings: [Rating], tolerance: Limit) -> Bool {
  if plan.voyage.closed_calls > 0 {
    ratings.size == plan.stacks.size
      and tolerance == plan.voyage.tolerance
      and every at, stack in plan.stacks {
        every leg in 0..plan.voyage.closed_calls {
          can_carry(ratings[at], aboard(stack.order, leg))
        }
      }
  }
}

fn check_ratings(plan: Plan, ratings: [Rating], tolerance: Limit) {
  claim succeeds == suits_past(plan, ratings, tolerance)

  if not plan.is_under_way() { return }
  if ratings.size != plan.stacks.size { fail Settled.stack_count }
  if tolerance != plan.voyage.tolerance { fail Settled.tolerance }
  for at, stack in plan.stacks {
    for leg in 0..plan.voyage.closed_calls {
      if find_fault(ratings[at], aboard(stack.order, leg)) is some(fault) {
        fail Settled.limit(at, ratings[at], Breach { leg, fault })
      }
    }
  }
}

// Stacks are added and removed on the starboard side.
pub fn with_ratings(plan: Plan, ratings: [Rating], tolerance: Limit) -> Plan {
  claim succeeds == (1 <= ratings.size <= max_stacks and suits_past(plan, ratings, tolerance))
  claim if succeeds {
    has_ratings(result.stacks, ratings) and result.voyage == (Voyage { ..plan.voyage, tolerance })
  }

  claim if succeeds { has_same_cargo(result, plan) and has_same_past(result, plan) }

  // A stack that keeps its new limits is left as it was.
  claim if succeeds {
    every at in 0..min(ratings.size, plan.stacks.size) {
      if fits(ratings[at], plan.stacks[at].order) {
        result.stacks[at].order == plan.stacks[at].order
      }
    }
  }

  check_ratings(plan, ratings, tolerance)
  orders = plan.stacks.map(stack => stack.order)
  proof flat_map_same(orders, order => order, plan.stacks, stack => stack.order)
  refitted = restacked(Voyage { ..plan.voyage, tolerance }, ratings, orders, plan.quay, Map())
  prove has_same_past(refitted, plan) by {
    if plan.is_under_way() {
      later_cargo_makes_no_history(refitted.stacks, plan.stacks, plan.voyage.closed_calls)
    }
  }

  refitted
}

// The correction would alter this call, which is closed.
pub data MustReopen { call: PortIndex }

fn is_same_but_for_destination(a: Container, b: Container) -> Bool {
  (a.code, a.weight, a.from, a.is_reefer) == (b.code, b.weight, b.from, b.is_reefer)
}

// Corrects a shipped container. It keeps its place, and only its destination can change.
pub fn redirected(plan: Plan, original: Container, container: Container) -> Plan {
  require plan.is_shipped(original) and plan.cargo().has(original)
  claim succeeds
    == (container == original
      or (is_same_but_for_destination(original, container)
        and original.to >= plan.voyage.closed_calls
        and plan.voyage.closed_calls <= container.to < plan.voyage.ports.size))
  claim if succeeds {
    has_same_limits(result, plan) and has_same_past(result, plan)
  }

  claim if succeeds {
    is_permutation(
      cargo_of(result.stacks, result.quay),
      amended(cargo_of(plan.stacks, plan.quay), original, container),
    )
  }

  if container == original { return plan }

  call = if is_same_but_for_destination(original, container) {
    min(original.to, container.to)
  } else {
    min(original.from, container.from)
  }

  if plan.is_closed(call) { fail MustReopen { call } }

  orders =
    plan.stacks.map(stack => stack.order.map(it => if it == original { container } else { it }))
  earlier = Map.of([original], it => (Text(it.code), it))
  proof only_one_amended(plan, orders, original, container)
  sent = restacked(plan.voyage, plan.stacks.map(stack => stack.rating), orders, plan.quay, earlier)
  proof open_calls_make_no_history(sent.stacks, orders, plan.stacks, plan.voyage.closed_calls)
  sent
}

spec fn amended(cargo: [Container], original: Container, container: Container) -> [Container] {
  cargo.map(it => if it == original { container } else { it })
}

proof fn only_one_amended(
  plan: Plan,
  orders: [List<Container>],
  original: Container,
  container: Container,
) {
  require plan.is_shipped(original)
    and cargo_of(plan.stacks, plan.quay).has(original)
    and container.code == original.code
  require orders.size == plan.stacks.size
  require every at, stack in plan.stacks { orders[at] == amended(stack.order, original, container) }

  spec cargo = orders.flat_map(order => order) + plan.quay
  claim cargo == amended(cargo_of(plan.stacks, plan.quay), original, container)
  claim is_bookable(cargo, plan.voyage) == (container.to < plan.voyage.ports.size)

  amended_in_bay(orders, plan.stacks, original, container)
}

proof fn amended_in_bay(
  orders: [List<Container>],
  stacks: [Stack],
  original: Container,
  container: Container,
) {
  require orders.size == stacks.size
  require every at, stack in stacks { orders[at] == amended(stack.order, original, container) }
  claim orders.flat_map(order => order)
    == amended(stacks.flat_map(stack => stack.order), original, container)

  if stacks.size > 0 {
    amended_in_bay(orders[..orders.size - 1], stacks[..stacks.size - 1], original, container)
  }
}

// `was` is the code that the call had on the old route, unless it has just been added.
pub data Call { port: Port, was: Text? }

// A port that's removed and added again is known by its code.
fn Call.old_code(self) -> Text { @was else @port.code }

// A call that has cargo was given a new code, and another call took its old one. The cargo could be
// meant for either.
pub data Ambiguous { code: Text }

// The new route doesn't call at both of this container's ports, or calls in the wrong order.
pub data Stranded { container: Container }

// A container, with its ports named by the codes that they had on the old route.
spec data Trip { code: Text, weight: Tonnes, is_reefer: Bool, from: Text?, to: Text? }

spec fn trip(container: Container, old_codes: [Text?]) -> Trip {
  Trip {
    code: container.code,
    weight: container.weight,
    is_reefer: container.is_reefer,
    from: if container.from < old_codes.size { old_codes[container.from] } else { none },
    to: if container.to < old_codes.size { old_codes[container.to] } else { none },
  }
}

spec fn keeps_code(port: Port, calls: [Call]) -> Bool {
  if calls.first_where(call => call.was == port.code) is some(successor) {
    successor.port.code == port.code or calls.all(call => call.port.code != port.code)
  }
}

spec fn keeps_codes(cargo: [Container], ports: [Port], calls: [Call]) -> Bool {
  every at, port in ports {
    if cargo.any(it => it.from == at or it.to == at) { keeps_code(port, calls) }
  }
}

pub fn with_route(plan: Plan, name: Str, calls: [Call]) -> Plan {
  spec codes_before = plan.voyage.ports.map(port => some(Text(port.code)))
  spec codes_after = calls.map(call => some(call.was else Text(call.port.code)))
  claim if succeeds {
    result.voyage.name == name
      and result.voyage.ports == calls.map(call => call.port)
      and result.voyage.tolerance == plan.voyage.tolerance
      and has_ratings(result.stacks, plan.stacks.map(stack => stack.rating))
  }

  // Every container is still there, and still goes between the same two ports.
  claim if succeeds {
    is_permutation(
      cargo_of(result.stacks, result.quay).map(it => trip(it, codes_after)),
      cargo_of(plan.stacks, plan.quay).map(it => trip(it, codes_before)),
    )
  }

  // No cargo passes to another code while its own is still on the route.
  claim if succeeds {
    keeps_codes(cargo_of(plan.stacks, plan.quay), plan.voyage.ports, calls)
  }

  // The closed calls still come first, in the same order, and the ship left them as it did.
  claim if succeeds {
    has_same_past(result, plan)
      and codes_after[..plan.voyage.closed_calls] == codes_before[..plan.voyage.closed_calls]
  }

  for at in 0..plan.voyage.closed_calls {
    if not is_in_place(plan.voyage.ports[at], at, calls) { fail Settled.call(at) }
  }

  if ambiguous_code(plan, calls) is some(code) { fail Ambiguous { code } }

  positions = plan.voyage.ports.map(port => calls.find_where(call => call.old_code() == port.code))
  prove every at, position in positions {
    if position is some(moved) {
      min(moved, plan.voyage.closed_calls) == min(at, plan.voyage.closed_calls)
    }
  }

  orders = plan.stacks.map(stack => stack.order.map(container => rerouted(container, positions)))
  quay = plan.quay.map(container => rerouted(container, positions))
  voyage = Voyage { ..plan.voyage, name, ports: calls.map(call => call.port) }
  prove quay.map(it => trip(it, codes_after)) == plan.quay.map(it => trip(it, codes_before))
  proof same_trips(orders, codes_after, plan.stacks, codes_before)

  earlier = Map.of(plan.cargo(), it => (Text(it.code), it))
  refitted = restacked(voyage, plan.stacks.map(stack => stack.rating), orders, quay, earlier)
  proof open_calls_make_no_history(refitted.stacks, orders, plan.stacks, plan.voyage.closed_calls)
  refitted
}

// A new row that takes the call's code doesn't stand in for it while its own row is still there.
fn is_in_place(port: Port, at: Size, calls: [Call]) -> Bool {
  calls.get(at)?.old_code() == port.code and not calls[at + 1..].any(call => call.was == port.code)
}

fn ambiguous_code(plan: Plan, calls: [Call]) -> Text? {
  claim if result is none {
    keeps_codes(cargo_of(plan.stacks, plan.quay), plan.voyage.ports, calls)
  }

  cargo = plan.cargo()
  for at, port in plan.voyage.ports {
    has_cargo = cargo.any(it => it.from == at or it.to == at)
    if has_cargo and is_ambiguous(port, calls) { return port.code }
  }

  none
}

fn is_ambiguous(port: Port, calls: [Call]) -> Bool {
  claim result or keeps_code(port, calls)

  calls.any(call => call.was == port.code and call.port.code != port.code)
    and calls.any(call => call.port.code == port.code)
}

proof fn same_trips(orders: [List<Container>], after: [Text?], stacks: [Stack], before: [Text?]) {
  require orders.size == stacks.size
  require every at, stack in stacks {
    orders[at].map(it => trip(it, after)) == stack.order.map(it => trip(it, before))
  }

  claim orders.flat_map(order => order).map(it => trip(it, after))
    == stacks.flat_map(stack => stack.order).map(it => trip(it, before))

  if stacks.size > 0 {
    same_trips(orders[..orders.size - 1], after, stacks[..stacks.size - 1], before)
  }
}

// `positions` says where each of the old route's ports is on the new one.
fn rerouted(container: Container, positions: [Int?]) -> Container {
  if positions[container.from] is some(from) and positions[container.to] is some(to) and from < to {
    return Container { ..container, from: PortIndex(from), to: PortIndex(to) }
  }

  fail Stranded { container }
}

// There may be more ratings than orders, or fewer. `earlier` has any altered cargo as it was.
fn restacked(
  voyage: Voyage,
  ratings: [Rating],
  orders: [List<Container>],
  take quay: List<Container>,
  earlier: Map<Text, Container>,
) -> Plan {
  proved require can_wait(quay, voyage)
    and (voyage.closed_calls == 0 or ratings.size == orders.size)
  spec cargo = orders.flat_map(order => order) + old quay
  claim succeeds
    == (1 <= ratings.size <= max_stacks
      and voyage.ports.all_distinct(port => port.code)
      and voyage.closed_calls < voyage.ports.size
      and is_bookable(cargo, voyage))
  claim if succeeds {
    result.voyage == voyage and has_ratings(result.stacks, ratings)
  }

  claim if succeeds { is_permutation(cargo_of(result.stacks, result.quay), cargo) }
  claim if succeeds {
    every at in 0..min(ratings.size, orders.size) {
      if fits(ratings[at], orders[at]) and (voyage.closed_calls == 0 or earlier.is_empty()) {
        result.stacks[at].order == orders[at]
      }
    }
  }

  claim if succeeds {
    every at in 0..min(ratings.size, orders.size) {
      has_same_shipped(result.stacks[at].order, orders[at], voyage.closed_calls)
    }
  }

  past = Past { closed_calls: voyage.closed_calls, earlier }
  var stacks = List<Stack>()
  for at, rating in ratings {
    invariant has_ratings(stacks, ratings[..at]) and can_wait(quay, voyage)
    invariant every done in 0..min(at, orders.size) {
      has_same_shipped(stacks[done].order, orders[done], voyage.closed_calls)
    }

    invariant is_permutation(
      cargo_of(stacks, quay),
      orders[..min(at, orders.size)].flat_map(order => order) + old quay,
    )
    invariant every done in 0..min(at, orders.size) {
      if fits(ratings[done], orders[done]) and past.keeps_order() {
        stacks[done].order == orders[done]
      }
    }

    stacks.push(
      if at < orders.size {
        refilled(rating, orders[at], past, edit quay)
      } else {
        Stack.empty(rating)
      }
    )
  }

  quay.append(orders[min(ratings.size, orders.size)..].flat_map(order => order))
  prove is_permutation(cargo_of(stacks, quay), cargo)
  proof permutation_distinct(cargo_of(stacks, quay), cargo, container => container.code)
  Plan(voyage, stacks, quay)
}
