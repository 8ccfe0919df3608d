// A voyage and the stowage of its cargo. Every change gives a new plan or fails, so a change that's
// refused leaves nothing half done.
import json { Json }
import ./blocking { blocker_count, blockers, count_rehandles }
import ./container { Container, PortIndex, all_but, max_ports }
import ./history {
  has_same_shipped, history, later_cargo_makes_no_history, lookalikes_sailed_alike,
  replaces_later_cargo, stack_by_stack,
}
import ./stack { Limit, Stack, fits, fits_without, looks_same }

pub const max_stacks = 10

pub type PortCode = Text where 1 <= it.char_count() <= 5, "must be 1 to 5 letters"
pub data Port { key code: PortCode, name: Text }

// `tolerance` is how much heavier one side of the bay may be than the other. The ship has sailed
// from the first `closed_calls` ports.
pub data Voyage { name: Text, ports: List<Port>, tolerance: Limit, closed_calls: PortIndex = 0 }
  where 2 <= ports.size <= max_ports

// A plan with no call closed is saved as it was before calls could be closed.
pub Voyage is Json { omits_defaults = true }

// A position in a stack's order.
pub data Spot { stack: Size, at: Size }

pub type Flaw =
  | repeated_container(Text)
  | repeated_port(Text)
  | beyond_route(Text)
  | stack_count
  | no_open_call
  | missed_ship(Container)

// The container was loaded at a closed call, so it has to stay where it is.
pub data Shipped { container: Container }

// `quay` has the containers that haven't been given a place yet.
pub type Plan {
  pub readonly voyage: Voyage,
  pub readonly stacks: List<Stack>,
  pub readonly quay: List<Container>,
}
  claim 1 <= @stacks.size <= max_stacks
  claim @voyage.ports.all_distinct(port => port.code)
  // No container is in two places.
  claim cargo_of(@stacks, @quay).all_distinct(container => container.code)
  claim cargo_of(@stacks, @quay).all(container => container.to < @voyage.ports.size)
  // The last call is open, and no cargo waits for a ship that has gone.
  claim @voyage.closed_calls < @voyage.ports.size
  claim can_wait(@quay, @voyage)

pub spec fn can_wait(quay: [Container], voyage: Voyage) -> Bool {
  quay.all(container => container.from >= voyage.closed_calls)
}

pub spec fn cargo_of(stacks: [Stack], quay: [Container]) -> [Container] {
  stacks.flat_map(stack => stack.order) + quay
}

// Each container has a code of its own, and is bound for a port on the route.
pub spec fn is_bookable(cargo: [Container], voyage: Voyage) -> Bool {
  cargo.all_distinct(container => container.code)
    and cargo.all(container => container.to < voyage.ports.size)
}

pub fn Plan.new(take voyage: Voyage, take stacks: List<Stack>, take quay: List<Container>) -> Plan {
  claim succeeds
    == (1 <= stacks.size <= max_stacks
      and voyage.ports.all_distinct(port => port.code)
      and voyage.closed_calls < voyage.ports.size
      and can_wait(quay, voyage)
      and is_bookable(cargo_of(stacks, quay), voyage))
  claim if succeeds {
    result.voyage == voyage and result.stacks == stacks and result.quay == quay
  }

  if not (1 <= stacks.size <= max_stacks) { fail Flaw.stack_count }
  if voyage.closed_calls >= voyage.ports.size { fail Flaw.no_open_call }
  if quay.first_where(it => it.is_shipped(voyage.closed_calls)) is some(missed) {
    fail Flaw.missed_ship(missed)
  }

  for at, port in voyage.ports {
    if voyage.ports[..at].any(other => other.code == port.code) {
      fail Flaw.repeated_port(port.code)
    }
  }

  cargo = stacks.flat_map(stack => stack.order) + quay
  for at, container in cargo {
    if container.to >= voyage.ports.size { fail Flaw.beyond_route(container.code) }
    if cargo[..at].any(other => other.code == container.code) {
      fail Flaw.repeated_container(container.code)
    }
  }

  Plan { voyage, stacks, quay }
}

pub fn Plan.cargo(self) -> List<Container> { @stacks.flat_map(stack => stack.order) + @quay }

pub fn Plan.leg_count(self) -> PortIndex { @voyage.ports.size - 1 }

pub fn Plan.is_under_way(self) -> Bool { @voyage.closed_calls > 0 }

pub fn Plan.is_closed(self, port: Int) -> Bool { port < @voyage.closed_calls }

pub fn Plan.is_shipped(self, container: Container) -> Bool {
  container.is_shipped(@voyage.closed_calls)
}

pub fn Plan.container(self, code: Str) -> Container? {
  @cargo().first_where(container => container.code == code)
}

pub fn Plan.at(self, spot: Spot) -> Container { @stacks[spot.stack].order[spot.at] }

pub fn Plan.spot_of(self, code: Str) -> Spot? {
  claim if result is some(spot) {
    @has(spot) and @at(spot).code == code
  } else {
    every stack in @stacks { stack.order.all(it => it.code != code) }
  }

  for stack, candidate in @stacks {
    if candidate.order.find_where(it => it.code == code) is some(at) { return Spot { stack, at } }
  }

  none
}

pub fn Plan.waiting_at(self, port: Int) -> List<Container> {
  @quay.filter(container => container.from == port)
}

pub fn Plan.rehandles_at(self, port: PortIndex) -> Int {
  claim result == @stacks.sum(stack => blocker_count(stack.order, port))

  @stacks.sum(stack => blockers(stack.order, port).size)
}

pub fn Plan.rehandles(self) -> Int {
  claim result
    == @stacks.sum(stack => range_list(0, max_ports).sum(port => blocker_count(stack.order, port)))

  @stacks.sum(stack => count_rehandles(stack.order))
}

// Those at the closed calls.
pub fn Plan.rehandles_made(self) -> Int {
  claim result == range_list(0, @voyage.closed_calls).sum(port => @rehandles_at(PortIndex(port)))

  var made = 0
  for port in 0..@voyage.closed_calls { made += @rehandles_at(port) }

  made
}

pub fn Plan.rehandles_to_come(self) -> Int { @rehandles() - @rehandles_made() }

pub spec fn has_same_cargo(a: Plan, b: Plan) -> Bool {
  is_permutation(cargo_of(a.stacks, a.quay), cargo_of(b.stacks, b.quay))
}

// What the planner entered: the route, the allowed difference and each stack's rating.
pub spec fn has_same_limits(a: Plan, b: Plan) -> Bool {
  a.voyage == b.voyage
    and a.stacks.size == b.stacks.size
    and every at in 0..a.stacks.size { a.stacks[at].rating == b.stacks[at].rating }
}

// The same calls are closed, and the bay was the same as it left each of them.
pub spec fn has_same_past(a: Plan, b: Plan) -> Bool {
  a.voyage.closed_calls == b.voyage.closed_calls
    and if b.voyage.closed_calls > 0 {
      a.voyage.tolerance == b.voyage.tolerance
        and history(a.stacks, b.voyage.closed_calls) == history(b.stacks, b.voyage.closed_calls)
    }
}

// Nothing differs but where the later cargo is.
pub spec fn is_rearrangement(a: Plan, b: Plan) -> Bool {
  has_same_cargo(a, b) and has_same_limits(a, b) and has_same_past(a, b)
}

// The container with this code is a shipped one.
pub spec fn Plan.has_shipped(self, code: Str) -> Bool {
  any stack in @stacks { stack.order.any(it => it.code == code and @is_shipped(it)) }
}

// There's a container at this spot.
pub spec fn Plan.has(self, spot: Spot) -> Bool {
  spot.stack < @stacks.size and spot.at < @stacks[spot.stack].order.size
}

// These three say what an edit at `spot` makes of the order of stack number `stack`.
pub spec fn less(order: [Container], stack: Int, spot: Spot) -> [Container] {
  if stack == spot.stack and spot.at < order.size { order.without(spot.at) } else { order }
}

pub spec fn plus(order: [Container], stack: Int, spot: Spot, container: Container) -> [Container] {
  if stack != spot.stack or spot.at > order.size { return order }
  order[..spot.at] + [container] + order[spot.at..]
}

spec fn replaced(order: [Container], stack: Int, spot: Spot, container: Container) -> [Container] {
  if stack != spot.stack or spot.at >= order.size { return order }
  order.with_item_at(spot.at, container)
}

pub spec fn Plan.order_if_moved(self, stack: Int, from: Spot, to: Spot) -> [Container] {
  require 0 <= stack < @stacks.size and @has(from)

  plus(less(@stacks[stack].order, stack, from), stack, to, @at(from))
}

pub spec fn Plan.order_if_swapped(self, stack: Int, a: Spot, b: Spot) -> [Container] {
  require 0 <= stack < @stacks.size and @has(a) and @has(b)

  replaced(replaced(@stacks[stack].order, stack, a, @at(b)), stack, b, @at(a))
}

pub fn Plan.refuse_if_shipped(self, spot: Spot) {
  claim @has(spot) and fails == @is_shipped(@at(spot))

  if @is_shipped(@at(spot)) { fail Shipped { container: @at(spot) } }
}

pub fn Plan.unstowed(self, spot: Spot) -> Plan {
  proved require @has(spot) and not @is_shipped(@at(spot))
  claim is_rearrangement(result, self)
  claim result.quay == @quay + [@at(spot)]
  claim every at, stack in @stacks { result.stacks[at].order == less(stack.order, at, spot) }

  var stacks = copy @stacks, order = @stacks[spot.stack].order
  container = order.remove(spot.at)
  set_order(edit stacks, spot.stack, order) catch _ {
    // This is never reached, so any container can be taken back to the quay.
    prove false by {
      fits_without(@stacks[spot.stack].rating, @stacks[spot.stack].order, spot.at)
    }

    panic("taking a container away only makes a stack lower and lighter")
  }

  var quay = copy @quay
  quay.push(container)
  proof later_cargo_makes_no_history(stacks, @stacks, @voyage.closed_calls)
  @rearranged(stacks, quay)
}

// `waiting` is the container's position on the quay.
pub fn Plan.stowed(self, waiting: Size, spot: Spot) -> Plan {
  claim succeeds == fits(
    @stacks[spot.stack].rating,
    plus(@stacks[spot.stack].order, spot.stack, spot, @quay[waiting]),
  )
  claim if succeeds {
    is_rearrangement(result, self) and result.quay == @quay.without(waiting)
  }

  claim if succeeds {
    every at, stack in @stacks {
      result.stacks[at].order == plus(stack.order, at, spot, @quay[waiting])
    }
  }

  var stacks = @stacks, quay = @quay, order = @stacks[spot.stack].order
  order.insert(spot.at, quay.remove(waiting))
  set_order(edit stacks, spot.stack, order)
  proof later_cargo_makes_no_history(stacks, @stacks, @voyage.closed_calls)
  @rearranged(stacks, quay)
}

// Stows a container from the quay by replacing a stack with `fuller`, which has it in.
pub fn Plan.stowed_as(self, waiting: Size, stack: Size, take fuller: Stack) -> Plan {
  proved require waiting < @quay.size and stack < @stacks.size
  proved require fuller.rating == @stacks[stack].rating
  proved require is_permutation(fuller.order, @stacks[stack].order + [@quay[waiting]])
  proved require has_same_shipped(fuller.order, @stacks[stack].order, @voyage.closed_calls)
  claim is_rearrangement(result, self) and result.stacks[stack] == fuller
  claim every at in 0..@stacks.size { at == stack or result.stacks[at] == @stacks[at] }

  var stacks = @stacks, quay = @quay
  _ = quay.remove(waiting)
  set_stack(edit stacks, stack, fuller)
  proof later_cargo_makes_no_history(stacks, @stacks, @voyage.closed_calls)
  @rearranged(stacks, quay)
}

// `to` is a position in the order that's left once the container has been taken out.
pub fn Plan.moved(self, from: Spot, to: Spot) -> Plan {
  claim if succeeds { is_rearrangement(result, self) and result.quay == @quay }
  claim if succeeds {
    every at, stack in result.stacks { stack.order == @order_if_moved(at, from, to) }
  }

  claim succeeds
    == (not @is_shipped(@at(from))
      and every at, stack in @stacks { fits(stack.rating, @order_if_moved(at, from, to)) })

  @refuse_if_shipped(from)
  @unstowed(from).stowed(@quay.size, to)
}

pub fn Plan.swapped(self, a: Spot, b: Spot) -> Plan {
  claim if succeeds { is_rearrangement(result, self) and result.quay == @quay }
  claim if succeeds {
    every at, stack in result.stacks { stack.order == @order_if_swapped(at, a, b) }
  }

  claim if succeeds { not @is_shipped(@at(a)) and not @is_shipped(@at(b)) }
  claim if @has(a) and @has(b) and not @is_shipped(@at(a)) and not @is_shipped(@at(b)) {
    succeeds == every at, stack in @stacks { fits(stack.rating, @order_if_swapped(at, a, b)) }
  }

  @refuse_if_shipped(a)
  @refuse_if_shipped(b)
  if a.stack != b.stack { return @swapped_across(a, b) }

  var stacks = @stacks, order = @stacks[a.stack].order
  proof replaces_later_cargo(order, a.at, @at(b), @voyage.closed_calls)
  proof replaces_later_cargo(order.with_item_at(a.at, @at(b)), b.at, @at(a), @voyage.closed_calls)
  order.swap(a.at, b.at)
  set_order(edit stacks, a.stack, order)
  proof later_cargo_makes_no_history(stacks, @stacks, @voyage.closed_calls)
  @rearranged(stacks, @quay)
}

fn Plan.swapped_across(self, a: Spot, b: Spot) -> Plan {
  proved require a.stack != b.stack and @has(a) and @has(b)
  proved require not @is_shipped(@at(a)) and not @is_shipped(@at(b))
  claim if succeeds { is_rearrangement(result, self) and result.quay == @quay }
  claim if succeeds {
    every at, stack in result.stacks { stack.order == @order_if_swapped(at, a, b) }
  }

  claim succeeds == every at, stack in @stacks { fits(stack.rating, @order_if_swapped(at, a, b)) }

  var stacks = @stacks, first = @stacks[a.stack].order, second = @stacks[b.stack].order
  proof replaces_later_cargo(first, a.at, @at(b), @voyage.closed_calls)
  proof replaces_later_cargo(second, b.at, @at(a), @voyage.closed_calls)
  first[a.at] = @stacks[b.stack].order[b.at]
  second[b.at] = @stacks[a.stack].order[a.at]
  set_order(edit stacks, a.stack, first)
  set_order(edit stacks, b.stack, second)
  proof later_cargo_makes_no_history(stacks, @stacks, @voyage.closed_calls)
  @rearranged(stacks, @quay)
}

pub fn Plan.reordered(self, stack: Size, order: [Container]) -> Plan {
  require stack < @stacks.size
  proved require looks_same(order, @stacks[stack].order)
  claim is_rearrangement(result, self) and result.quay == @quay
  claim result.stacks[stack].order == order
  claim every at in 0..@stacks.size { at == stack or result.stacks[at] == @stacks[at] }

  var stacks = copy @stacks
  set_order(edit stacks, stack, order) catch _ {
    prove false  // This is never reached.
    panic("the piles are the same, so they keep the same limits")
  }

  proof lookalikes_sailed_alike(order, @stacks[stack].order, @voyage.closed_calls)
  proof stack_by_stack(stacks, @stacks, @voyage.closed_calls)
  @rearranged(stacks, @quay)
}

fn set_order(edit stacks: List<Stack>, at: Size, order: [Container]) {
  claim succeeds == fits((old stacks)[at].rating, order)

  set_stack(edit stacks, at, Stack(stacks[at].rating, order))
}

// The last claim says that the bay loses just the old order, and gains just the new one.
fn set_stack(edit stacks: List<Stack>, at: Size, take stack: Stack) {
  claim stacks.size == old stacks.size and stacks[at] == stack
  claim every other in 0..stacks.size { other == at or stacks[other] == (old stacks)[other] }
  claim every container: Container {
    cargo_of(stacks, (old stacks)[at].order).count_of(container)
      == cargo_of(old stacks, stack.order).count_of(container)
  }

  proof orders_around(stacks, at)
  stacks[at] = stack
  proof orders_around(stacks, at)
  prove stacks[..at] == (old stacks)[..at] and stacks[at + 1..] == (old stacks)[at + 1..]
}

// No other container, in a stack or on the quay, has the code of this one.
pub proof fn codes_differ(plan: Plan, stack: Int, at: Int) {
  require 0 <= stack < plan.stacks.size and 0 <= at < plan.stacks[stack].order.size

  spec code = plan.stacks[stack].order[at].code
  claim plan.quay.all(container => container.code != code)
  claim every other, candidate in plan.stacks {
    every position, container in candidate.order {
      if container.code == code { other == stack and position == at }
    }
  }

  orders_around(plan.stacks, stack)
}

// No other container has its code, so to take out that code is to take out just that spot.
pub proof fn code_is_only_at(plan: Plan, spot: Spot, stack: Int) {
  require plan.has(spot) and 0 <= stack < plan.stacks.size
  claim all_but(plan.stacks[stack].order, plan.at(spot).code)
    == less(plan.stacks[stack].order, stack, spot)

  orders_around(plan.stacks, spot.stack)
  if stack != spot.stack {
    filter_all(plan.stacks[stack].order, it => it.code != plan.at(spot).code)
  }
}

proof fn orders_around(stacks: [Stack], at: Int) {
  claim if 0 <= at < stacks.size {
    stacks.flat_map(stack => stack.order)
      == stacks[..at].flat_map(stack => stack.order)
        + stacks[at].order
        + stacks[at + 1..].flat_map(stack => stack.order)
  }
}

fn Plan.rearranged(self, take stacks: List<Stack>, take quay: List<Container>) -> Plan {
  proved require stacks.size == @stacks.size
  proved require is_permutation(cargo_of(stacks, quay), cargo_of(@stacks, @quay))
  proved require can_wait(quay, @voyage)

  // The same cargo in another order still has no code twice.
  proof permutation_distinct(
    cargo_of(stacks, quay),
    cargo_of(@stacks, @quay),
    container => container.code,
  )
  Plan { voyage: copy @voyage, stacks, quay }
}
