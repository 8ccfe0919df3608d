// Changes the route, under a plan that already has cargo.
import ./container { Container, PortIndex, Tonnes }
import ./history { open_calls_make_no_history }
import ./plan { Plan, Port, Voyage, cargo_of, has_same_past }
import ./refit { Refit, has_ratings, restacked }
import ./stack { Stack }

// A call on the new route. `was` is the code that it had on the old one, unless it has just been
// added.
pub data RouteRow { port: Port, was: Text? }

// A port that's removed and added again is known by its code.
fn RouteRow.old_code(self) -> Text { @was else @port.code }

// This call is closed, and the new route doesn't have it in the same place.
pub data Displaced { call: PortIndex }

// A call that has cargo was given a new code, and another call took its old one. The cargo could be
// meant for either.
pub data Ambiguous { code: Text }

// The new route doesn't call at both of this container's ports, or calls in the wrong order.
pub data Stranded { container: Container }

// A container, with its ports named by the codes that they had on the old route.
spec data Trip { code: Text, weight: Tonnes, is_reefer: Bool, from: Text?, to: Text? }

spec fn trip(container: Container, old_codes: [Text?]) -> Trip {
  Trip {
    code: container.code,
    weight: container.weight,
    is_reefer: container.is_reefer,
    from: if container.from < old_codes.size { old_codes[container.from] } else { none },
    to: if container.to < old_codes.size { old_codes[container.to] } else { none },
  }
}

spec fn keeps_code(port: Port, rows: [RouteRow]) -> Bool {
  if rows.first_where(row => row.was == port.code) is some(successor) {
    successor.port.code == port.code or rows.all(row => row.port.code != port.code)
  }
}

spec fn keeps_codes(cargo: [Container], ports: [Port], rows: [RouteRow]) -> Bool {
  every at, port in ports {
    if cargo.any(it => it.from == at or it.to == at) { keeps_code(port, rows) }
  }
}

pub fn with_route(plan: Plan, name: Str, rows: [RouteRow]) -> Refit {
  spec codes_before = plan.voyage.ports.map(port => some(Text(port.code)))
  spec codes_after = rows.map(row => some(row.was else Text(row.port.code)))
  claim if succeeds {
    result.plan.voyage.name == name
      and result.plan.voyage.ports == rows.map(row => row.port)
      and result.plan.voyage.tolerance == plan.voyage.tolerance
      and has_ratings(result.plan.stacks, plan.stacks.map(stack => stack.rating))
  }

  // Every container is still there, and still goes between the same two ports.
  claim if succeeds {
    is_permutation(
      cargo_of(result.plan.stacks, result.plan.quay).map(it => trip(it, codes_after)),
      cargo_of(plan.stacks, plan.quay).map(it => trip(it, codes_before)),
    )
  }

  // No cargo passes to another code while its own is still on the route.
  claim if succeeds {
    keeps_codes(cargo_of(plan.stacks, plan.quay), plan.voyage.ports, rows)
  }

  // The closed calls still come first, in the same order, and the ship left them as it did.
  claim if succeeds {
    has_same_past(result.plan, plan)
      and codes_after[..plan.voyage.closed_calls] == codes_before[..plan.voyage.closed_calls]
  }

  for at in 0..plan.voyage.closed_calls {
    if not is_in_place(plan.voyage.ports[at], at, rows) { fail Displaced { call: at } }
  }

  if ambiguous_code(plan, rows) is some(code) { fail Ambiguous { code } }

  positions = plan.voyage.ports.map(port => rows.find_where(row => row.old_code() == port.code))
  prove every at, position in positions {
    if position is some(moved) {
      min(moved, plan.voyage.closed_calls) == min(at, plan.voyage.closed_calls)
    }
  }

  orders = plan.stacks.map(stack => stack.order.map(container => rerouted(container, positions)))
  quay = plan.quay.map(container => rerouted(container, positions))
  voyage = Voyage { ..plan.voyage, name, ports: rows.map(row => row.port) }
  prove quay.map(it => trip(it, codes_after)) == plan.quay.map(it => trip(it, codes_before))
  proof same_trips(orders, codes_after, plan.stacks, codes_before)

  earlier = Map.of(plan.cargo(), it => (Text(it.code), it))
  refitted =
    restacked(voyage, plan.stacks.map(stack => stack.rating), orders, quay, :new_trips(earlier))
  proof open_calls_make_no_history(
    refitted.plan.stacks, orders, plan.stacks, plan.voyage.closed_calls,
  )
  refitted
}

// A new row that takes the call's code doesn't stand in for it while its own row is still there.
fn is_in_place(port: Port, at: Size, rows: [RouteRow]) -> Bool {
  rows.get(at)?.old_code() == port.code and not rows[at + 1..].any(row => row.was == port.code)
}

fn ambiguous_code(plan: Plan, rows: [RouteRow]) -> Text? {
  claim if result is none {
    keeps_codes(cargo_of(plan.stacks, plan.quay), plan.voyage.ports, rows)
  }

  cargo = plan.cargo()
  for at, port in plan.voyage.ports {
    has_cargo = cargo.any(it => it.from == at or it.to == at)
    if has_cargo and is_ambiguous(port, rows) { return port.code }
  }

  none
}

fn is_ambiguous(port: Port, rows: [RouteRow]) -> Bool {
  claim result or keeps_code(port, rows)

  rows.any(row => row.was == port.code and row.port.code != port.code)
    and rows.any(row => row.port.code == port.code)
}

proof fn same_trips(orders: [List<Container>], after: [Text?], stacks: [Stack], before: [Text?]) {
  require orders.size == stacks.size
  require every at, stack in stacks {
    orders[at].map(it => trip(it, after)) == stack.order.map(it => trip(it, before))
  }

  claim orders.flat_map(order => order).map(it => trip(it, after))
    == stacks.flat_map(stack => stack.order).map(it => trip(it, before))

  if stacks.size > 0 {
    same_trips(orders[..orders.size - 1], after, stacks[..stacks.size - 1], before)
  }
}

// `positions` says where each of the old route's ports is on the new one.
fn rerouted(container: Container, positions: [Int?]) -> Container {
  if positions[container.from] is some(from) and positions[container.to] is some(to) and from < to {
    return Container { ..container, from: PortIndex(from), to: PortIndex(to) }
  }

  fail Stranded { container }
}
