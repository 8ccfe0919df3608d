// The terms in which the claims describe a plan, and compare one with another. None of this runs.
part of plan

pub spec fn can_wait(quay: [Container], voyage: Voyage) -> Bool {
  quay.all(container => container.from >= voyage.closed_calls)
}

pub spec fn cargo_of(stacks: [Stack], quay: [Container]) -> [Container] {
  stacks.flat_map(stack => stack.order) + quay
}

// Each container has a code of its own, and is bound for a port on the route.
pub spec fn is_bookable(cargo: [Container], voyage: Voyage) -> Bool {
  cargo.all_distinct(container => container.code)
    and cargo.all(container => container.to < voyage.ports.size)
}

pub spec fn has_same_cargo(a: Plan, b: Plan) -> Bool {
  is_permutation(cargo_of(a.stacks, a.quay), cargo_of(b.stacks, b.quay))
}

// What the planner entered: the route, the allowed difference and each stack's rating.
pub spec fn has_same_limits(a: Plan, b: Plan) -> Bool {
  a.voyage == b.voyage
    and a.stacks.size == b.stacks.size
    and every at in 0..a.stacks.size { a.stacks[at].rating == b.stacks[at].rating }
}

// The same calls are closed, and the bay was the same as it left each of them.
pub spec fn has_same_past(a: Plan, b: Plan) -> Bool {
  a.voyage.closed_calls == b.voyage.closed_calls
    and if b.voyage.closed_calls > 0 {
      a.voyage.tolerance == b.voyage.tolerance
        and history(a.stacks, b.voyage.closed_calls) == history(b.stacks, b.voyage.closed_calls)
    }
}

// Nothing differs but where the later cargo is.
pub spec fn is_rearrangement(a: Plan, b: Plan) -> Bool {
  has_same_cargo(a, b) and has_same_limits(a, b) and has_same_past(a, b)
}

// The container with this code is a shipped one.
pub spec fn Plan.has_shipped(self, code: Str) -> Bool {
  any stack in @stacks { stack.order.any(it => it.code == code and @is_shipped(it)) }
}

// There's a container at this spot.
pub spec fn Plan.has(self, spot: Spot) -> Bool {
  spot.stack < @stacks.size and spot.at < @stacks[spot.stack].order.size
}

// These three say what an edit at `spot` makes of the order of stack number `stack`.
pub spec fn order_if_taken_out(order: [Container], stack: Int, spot: Spot) -> [Container] {
  if stack == spot.stack and spot.at < order.size { order.without(spot.at) } else { order }
}

pub spec fn order_if_put_in(
  order: [Container],
  stack: Int,
  spot: Spot,
  container: Container,
) -> [Container] {
  if stack != spot.stack or spot.at > order.size { return order }
  order[..spot.at] + [container] + order[spot.at..]
}

spec fn order_if_replaced(
  order: [Container],
  stack: Int,
  spot: Spot,
  container: Container,
) -> [Container] {
  if stack != spot.stack or spot.at >= order.size { return order }
  order.with_item_at(spot.at, container)
}

pub spec fn Plan.order_if_moved(self, stack: Int, from: Spot, to: Spot) -> [Container] {
  require 0 <= stack < @stacks.size and @has(from)

  order_if_put_in(order_if_taken_out(@stacks[stack].order, stack, from), stack, to, @at(from))
}

pub spec fn Plan.order_if_swapped(self, stack: Int, a: Spot, b: Spot) -> [Container] {
  require 0 <= stack < @stacks.size and @has(a) and @has(b)

  order_if_replaced(order_if_replaced(@stacks[stack].order, stack, a, @at(b)), stack, b, @at(a))
}
