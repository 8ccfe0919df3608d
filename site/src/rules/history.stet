// What the claims mean by the bay as it sailed from the closed calls. None of this runs.
import ./container { Container, Tonnes }
import ./stack { Stack, looks_same }

// A container's destination is left out, since that can change while it's aboard.
spec data Box { code: Text, weight: Tonnes, is_reefer: Bool }

spec fn box(container: Container) -> Box {
  Box { code: container.code, weight: container.weight, is_reefer: container.is_reefer }
}

spec fn as_sailed(order: [Container], leg: Int) -> [Box] {
  order.filter(it => it.is_aboard(leg)).map(it => box(it))
}

// A stack's pile on each leg that leaves a closed call.
pub spec fn piles_sailed(order: [Container], closed_calls: Int) -> [[Box]] {
  opaque
  range_list(0, closed_calls).map(leg => as_sailed(order, leg))
}

pub spec fn history(stacks: [Stack], closed_calls: Int) -> [[[Box]]] {
  opaque
  stacks.map(stack => piles_sailed(stack.order, closed_calls))
}

pub spec fn has_same_shipped(a: [Container], b: [Container], closed_calls: Int) -> Bool {
  a.filter(it => it.is_shipped(closed_calls)) == b.filter(it => it.is_shipped(closed_calls))
}

// They differ only in which open calls they load or discharge at.
pub spec fn differ_later(a: [Container], b: [Container], closed_calls: Int) -> Bool {
  a.size == b.size and every at in 0..b.size {
    box(a[at]) == box(b[at])
      and min(a[at].from, closed_calls) == min(b[at].from, closed_calls)
      and min(a[at].to, closed_calls) == min(b[at].to, closed_calls)
  }
}

pub proof fn stack_by_stack(after: [Stack], before: [Stack], closed_calls: Int) {
  require after.size == before.size and every at, stack in before {
    piles_sailed(after[at].order, closed_calls) == piles_sailed(stack.order, closed_calls)
  }

  claim history(after, closed_calls) == history(before, closed_calls)
}

pub proof fn only_shipped_cargo_sailed(a: [Container], b: [Container], closed_calls: Int) {
  require has_same_shipped(a, b, closed_calls)
  claim piles_sailed(a, closed_calls) == piles_sailed(b, closed_calls)

  prove every leg in 0..closed_calls { as_sailed(a, leg) == as_sailed(b, leg) } by {
    all_aboard_are_shipped(a, closed_calls, leg)
    all_aboard_are_shipped(b, closed_calls, leg)
  }
}

proof fn all_aboard_are_shipped(order: [Container], closed_calls: Int, leg: Int) {
  require leg < closed_calls
  claim order.filter(it => it.is_aboard(leg))
    == order.filter(it => it.is_shipped(closed_calls)).filter(it => it.is_aboard(leg))
}

pub proof fn replaces_later_cargo(
  order: [Container],
  at: Size,
  other: Container,
  closed_calls: Int,
) {
  require at < order.size
    and not order[at].is_shipped(closed_calls)
    and not other.is_shipped(closed_calls)
  claim has_same_shipped(order.with_item_at(at, other), order, closed_calls)
}

pub proof fn later_cargo_makes_no_history(after: [Stack], before: [Stack], closed_calls: Int) {
  require after.size == before.size
  require every at, stack in before { has_same_shipped(after[at].order, stack.order, closed_calls) }
  claim history(after, closed_calls) == history(before, closed_calls)

  prove every at, stack in before {
    piles_sailed(after[at].order, closed_calls) == piles_sailed(stack.order, closed_calls)
  } by {
    only_shipped_cargo_sailed(after[at].order, stack.order, closed_calls)
  }
}

pub proof fn lookalikes_sailed_alike(a: [Container], b: [Container], closed_calls: Int) {
  require looks_same(a, b) and closed_calls <= container.max_ports
  claim piles_sailed(a, closed_calls) == piles_sailed(b, closed_calls)
}

proof fn same_on_leg(a: [Container], b: [Container], closed_calls: Int, leg: Int) {
  require differ_later(a, b, closed_calls) and leg < closed_calls
  claim as_sailed(a, leg) == as_sailed(b, leg)

  if b.size > 0 {
    same_on_leg(a[..a.size - 1], b[..b.size - 1], closed_calls, leg)
  }
}

proof fn open_calls_made_no_pile(a: [Container], b: [Container], closed_calls: Int) {
  require differ_later(a, b, closed_calls)
  claim piles_sailed(a, closed_calls) == piles_sailed(b, closed_calls)

  prove every leg in 0..closed_calls { as_sailed(a, leg) == as_sailed(b, leg) } by {
    same_on_leg(a, b, closed_calls, leg)
  }
}

// `orders` has the stacks' cargo with its new trips, before any was sent to the quay.
pub proof fn open_calls_make_no_history(
  after: [Stack],
  orders: [List<Container>],
  before: [Stack],
  closed_calls: Int,
) {
  require after.size == before.size and orders.size == before.size
  require every at, stack in before { differ_later(orders[at], stack.order, closed_calls) }
  require every at, order in orders { has_same_shipped(after[at].order, order, closed_calls) }
  claim history(after, closed_calls) == history(before, closed_calls)

  prove every at, stack in before {
    piles_sailed(after[at].order, closed_calls) == piles_sailed(stack.order, closed_calls)
  } by {
    only_shipped_cargo_sailed(after[at].order, orders[at], closed_calls)
    open_calls_made_no_pile(orders[at], stack.order, closed_calls)
  }
}
