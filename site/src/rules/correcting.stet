// Corrects a container's details. What can be corrected depends on whether it has been shipped.
import ./container { Container, PortIndex, all_but }
import ./history { differ_later, open_calls_make_no_history }
import ./manifest { books_none_again, can_rebook, correcting_books_none_again, rebooked }
import ./plan {
  Plan, cargo_of, code_is_only_at, has_its_code_alone, has_same_limits, has_same_past, is_bookable,
  order_if_put_in,
}
import ./refit { Refit, restacked }
import ./room { Alteration, Cause, arranged }
import ./stack { Stack, fits, inserted }

// The correction would alter this call, which is closed.
pub data MustReopen { call: PortIndex }

// A container weighs what it weighs, so a correction isn't refused for breaking a stack's limit.
pub fn corrected(plan: Plan, code: Str, container: Container) -> Refit {
  spec before = cargo_of(plan.stacks, plan.quay)
  claim every original in before {
    if original.code == code {
      succeeds
        == if plan.is_shipped(original) {
          can_redirect(plan, original, container)
        } else {
          can_rebook(plan, original, container)
        }
    }
  }

  claim if succeeds {
    has_same_limits(result.plan, plan) and has_same_past(result.plan, plan)
  }

  // No other container is lost or altered, and none is booked again.
  claim if succeeds {
    is_permutation(
      cargo_of(result.plan.stacks, result.plan.quay),
      all_but(before, code) + [container],
    )
  }

  claim if succeeds {
    books_none_again(cargo_of(result.plan.stacks, result.plan.quay), before)
  }

  claim if succeeds and not plan.has_shipped(code) {
    stays_if_it_fits(result.plan, plan, code, container)
  }

  original = plan.container(code) else panic("no container has this code")
  prove if plan.is_shipped(original) { plan.has_shipped(code) }
  done = if plan.is_shipped(original) {
    redirected(plan, original, container)
  } else {
    restowed(plan, original, container)
  }

  proof correcting_books_none_again(
    cargo_of(done.plan.stacks, done.plan.quay),
    before,
    original,
    container,
  )
  done
}

fn new_trip(original: Container, container: Container) -> Cause {
  :new_trips(Map.of([original], it => (Text(container.code), it)))
}

spec fn with_correction(order: [Container], code: Str, container: Container) -> [Container] {
  order.map(it => if it.code == code { container } else { it })
}

// If it doesn't fit in its place, it goes alone, or under way its stack may get another order.
spec fn stays_if_it_fits(after: Plan, before: Plan, code: Str, container: Container) -> Bool {
  after.stacks.size == before.stacks.size and every at, stack in before.stacks {
    in_place = with_correction(stack.order, code, container)
    order = after.stacks[at].order
    if fits(stack.rating, in_place) {
      order == in_place
    } else {
      order == all_but(stack.order, code)
        or (before.is_under_way() and is_permutation(order, in_place))
    }
  }
}

// Corrects later cargo. It keeps its place if it can. Failing that, under way, it stays if another
// order would take it among cargo that it hadn't met. Otherwise it goes back to the quay.
fn restowed(plan: Plan, original: Container, container: Container) -> Refit {
  proved require cargo_of(plan.stacks, plan.quay).has(original) and not plan.is_shipped(original)
  claim succeeds == can_rebook(plan, original, container)
  claim if succeeds {
    has_same_limits(result.plan, plan) and has_same_past(result.plan, plan)
  }

  claim if succeeds {
    is_permutation(
      cargo_of(result.plan.stacks, result.plan.quay),
      all_but(cargo_of(plan.stacks, plan.quay), original.code) + [container],
    )
  }

  claim if succeeds {
    stays_if_it_fits(result.plan, plan, original.code, container)
  }

  waiting = rebooked(plan, original, container)
  spot = plan.spot_of(original.code) else return Refit { plan: waiting }
  prove every at, stack in plan.stacks {
    with_correction(stack.order, original.code, container)
      == order_if_put_in(waiting.stacks[at].order, at, spot, container)
  } by {
    code_is_only_at(plan, spot, at)
  }

  rating = plan.stacks[spot.stack].rating
  in_place = inserted(waiting.stacks[spot.stack].order, spot.at, container)
  change = Alteration {
    cause: new_trip(original, container),
    closed_calls: plan.voyage.closed_calls,
  }

  fuller = Stack(rating, in_place) catch breach {
    arranged(rating, in_place, change)
      else return Refit { plan: waiting, evicted: [container], breach: (spot.stack, breach) }
  }

  Refit { plan: waiting.with_fuller_stack(waiting.quay.size - 1, spot.stack, fuller) }
}

fn is_same_but_for_destination(a: Container, b: Container) -> Bool {
  (a.code, a.weight, a.from, a.is_reefer) == (b.code, b.weight, b.from, b.is_reefer)
}

// Nothing changes, or it's sent from one open call to another.
spec fn can_redirect(plan: Plan, original: Container, container: Container) -> Bool {
  container == original
    or (is_same_but_for_destination(original, container)
      and original.to >= plan.voyage.closed_calls
      and plan.voyage.closed_calls <= container.to < plan.voyage.ports.size)
}

// Corrects a shipped container. It keeps its place, and only its destination can change.
fn redirected(plan: Plan, original: Container, container: Container) -> Refit {
  proved require cargo_of(plan.stacks, plan.quay).has(original) and plan.is_shipped(original)
  claim succeeds == can_redirect(plan, original, container)
  claim if succeeds {
    has_same_limits(result.plan, plan) and has_same_past(result.plan, plan)
  }

  claim if succeeds {
    is_permutation(
      cargo_of(result.plan.stacks, result.plan.quay),
      all_but(cargo_of(plan.stacks, plan.quay), original.code) + [container],
    )
  }

  proof corrects_just_one(cargo_of(plan.stacks, plan.quay), original, container)
  if container == original { return Refit { plan } }

  call = if is_same_but_for_destination(original, container) {
    min(original.to, container.to)
  } else {
    min(original.from, container.from)
  }

  if plan.is_closed(call) { fail MustReopen { call } }

  code = original.code
  orders =
    plan.stacks.map(stack => stack.order.map(it => if it.code == code { container } else { it }))
  proof only_one_corrected(plan, orders, original, container)
  sent = restacked(
    plan.voyage,
    plan.stacks.map(stack => stack.rating),
    orders,
    plan.quay,
    new_trip(original, container),
  )
  prove every at, stack in plan.stacks {
    differ_later(orders[at], stack.order, plan.voyage.closed_calls)
  } by {
    has_its_code_alone(plan, original, at)
  }

  proof open_calls_make_no_history(sent.plan.stacks, orders, plan.stacks, plan.voyage.closed_calls)
  sent
}

proof fn corrects_just_one(cargo: [Container], original: Container, container: Container) {
  require cargo.has(original) and cargo.all_distinct(it => it.code)
  claim is_permutation(
    with_correction(cargo, original.code, container),
    all_but(cargo, original.code) + [container],
  )
  claim with_correction(cargo, original.code, original) == cargo

  if cargo.find(original) is some(at) {
    prove with_correction(cargo, original.code, container) == cargo.with_item_at(at, container)
  }
}

proof fn only_one_corrected(
  plan: Plan,
  orders: [List<Container>],
  original: Container,
  container: Container,
) {
  require plan.is_shipped(original)
    and cargo_of(plan.stacks, plan.quay).has(original)
    and container.code == original.code
  require orders.size == plan.stacks.size
  require every at, stack in plan.stacks {
    orders[at] == with_correction(stack.order, original.code, container)
  }

  spec cargo = orders.flat_map(order => order) + plan.quay
  claim cargo == with_correction(cargo_of(plan.stacks, plan.quay), original.code, container)
  claim is_bookable(cargo, plan.voyage) == (container.to < plan.voyage.ports.size)

  corrected_in_bay(orders, plan.stacks, original.code, container)
}

proof fn corrected_in_bay(
  orders: [List<Container>],
  stacks: [Stack],
  code: Str,
  container: Container,
) {
  require orders.size == stacks.size
  require every at, stack in stacks { orders[at] == with_correction(stack.order, code, container) }
  claim orders.flat_map(order => order)
    == with_correction(stacks.flat_map(stack => stack.order), code, container)

  if stacks.size > 0 {
    corrected_in_bay(orders[..orders.size - 1], stacks[..stacks.size - 1], code, container)
  }
}
