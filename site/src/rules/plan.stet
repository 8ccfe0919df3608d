// A voyage and the stowage of its cargo, and what can be asked of it.
import json { Json }
import ./blocking { blocker_count, blockers, count_rehandles }
import ./container { Container, PortIndex, all_but, max_ports }
import ./history {
  has_same_shipped, history, later_cargo_makes_no_history, lookalikes_sailed_alike,
  replaces_later_cargo, stack_by_stack,
}
import ./stack { Limit, Stack, fits, fits_without, looks_same }

part plan/edits, plan/terms, plan/lemmas

pub const max_stacks = 10

pub type PortCode = Text where 1 <= it.char_count() <= 5, "must be 1 to 5 letters"
pub data Port { key code: PortCode, name: Text }

// `tolerance` is how much heavier one side of the bay may be than the other. The ship has sailed
// from the first `closed_calls` ports.
pub data Voyage { name: Text, ports: List<Port>, tolerance: Limit, closed_calls: PortIndex = 0 }
  where 2 <= ports.size <= max_ports

// A plan with no call closed is saved as it was before calls could be closed.
pub Voyage is Json { omits_defaults = true }

// A position in a stack's order.
pub data Spot { stack: Size, at: Size }

pub type Flaw =
  | repeated_container(Text)
  | repeated_port(Text)
  | beyond_route(Text)
  | stack_count
  | no_open_call
  | missed_ship(Container)

// The container was loaded at a closed call, so it has to stay where it is.
pub data Shipped { container: Container }

// `quay` has the containers that haven't been given a place yet.
pub type Plan {
  pub readonly voyage: Voyage,
  pub readonly stacks: List<Stack>,
  pub readonly quay: List<Container>,
}
  claim 1 <= @stacks.size <= max_stacks
  claim @voyage.ports.all_distinct(port => port.code)
  // No container is in two places.
  claim cargo_of(@stacks, @quay).all_distinct(container => container.code)
  claim cargo_of(@stacks, @quay).all(container => container.to < @voyage.ports.size)
  // The last call is open, and no cargo waits for a ship that has gone.
  claim @voyage.closed_calls < @voyage.ports.size
  claim can_wait(@quay, @voyage)

pub fn Plan.new(take voyage: Voyage, take stacks: List<Stack>, take quay: List<Container>) -> Plan {
  claim succeeds
    == (1 <= stacks.size <= max_stacks
      and voyage.ports.all_distinct(port => port.code)
      and voyage.closed_calls < voyage.ports.size
      and can_wait(quay, voyage)
      and is_bookable(cargo_of(stacks, quay), voyage))
  claim if succeeds {
    result.voyage == voyage and result.stacks == stacks and result.quay == quay
  }

  if not (1 <= stacks.size <= max_stacks) { fail Flaw.stack_count }
  if voyage.closed_calls >= voyage.ports.size { fail Flaw.no_open_call }
  if quay.first_where(it => it.is_shipped(voyage.closed_calls)) is some(missed) {
    fail Flaw.missed_ship(missed)
  }

  for at, port in voyage.ports {
    if voyage.ports[..at].any(other => other.code == port.code) {
      fail Flaw.repeated_port(port.code)
    }
  }

  cargo = stacks.flat_map(stack => stack.order) + quay
  for at, container in cargo {
    if container.to >= voyage.ports.size { fail Flaw.beyond_route(container.code) }
    if cargo[..at].any(other => other.code == container.code) {
      fail Flaw.repeated_container(container.code)
    }
  }

  Plan { voyage, stacks, quay }
}

pub fn Plan.cargo(self) -> List<Container> { @stacks.flat_map(stack => stack.order) + @quay }

pub fn Plan.leg_count(self) -> PortIndex { @voyage.ports.size - 1 }

pub fn Plan.is_under_way(self) -> Bool { @voyage.closed_calls > 0 }

pub fn Plan.is_closed(self, port: Int) -> Bool { port < @voyage.closed_calls }

pub fn Plan.is_shipped(self, container: Container) -> Bool {
  container.is_shipped(@voyage.closed_calls)
}

pub fn Plan.container(self, code: Str) -> Container? {
  @cargo().first_where(container => container.code == code)
}

pub fn Plan.at(self, spot: Spot) -> Container { @stacks[spot.stack].order[spot.at] }

pub fn Plan.spot_of(self, code: Str) -> Spot? {
  claim if result is some(spot) {
    @has(spot) and @at(spot).code == code
  } else {
    every stack in @stacks { stack.order.all(it => it.code != code) }
  }

  for stack, candidate in @stacks {
    if candidate.order.find_where(it => it.code == code) is some(at) { return Spot { stack, at } }
  }

  none
}

pub fn Plan.waiting_at(self, port: Int) -> List<Container> {
  @quay.filter(container => container.from == port)
}

pub fn Plan.rehandles_at(self, port: PortIndex) -> Int {
  claim result == @stacks.sum(stack => blocker_count(stack.order, port))

  @stacks.sum(stack => blockers(stack.order, port).size)
}

pub fn Plan.rehandles(self) -> Int {
  claim result
    == @stacks.sum(stack => range_list(0, max_ports).sum(port => blocker_count(stack.order, port)))

  @stacks.sum(stack => count_rehandles(stack.order))
}

// Those at the closed calls.
pub fn Plan.rehandles_made(self) -> Int {
  claim result == range_list(0, @voyage.closed_calls).sum(port => @rehandles_at(PortIndex(port)))

  var made = 0
  for port in 0..@voyage.closed_calls { made += @rehandles_at(port) }

  made
}

pub fn Plan.rehandles_to_come(self) -> Int { @rehandles() - @rehandles_made() }
