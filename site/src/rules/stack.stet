// One stack of the bay, over the whole voyage, and the limits that it always keeps.
import ./container { Container, Tonnes, max_ports, total_weight }

pub const max_tiers = 8

pub type Limit = Tonnes where 0.0 <= it <= 9999.9, "must be from 0 to 9999.9 tonnes"
pub type Tiers = Int where 1 <= it <= max_tiers, "must be from 1 to 8"
pub type Sockets = Int where 0 <= it <= max_tiers, "must be from 0 to 8"

// What a stack can take. Its lowest `sockets` tiers have power.
pub data Rating { limit: Limit, tiers: Tiers, sockets: Sockets }

pub type Fault = too_tall | too_heavy(Tonnes) | unpowered(Container)
pub data Breach { leg: Size, fault: Fault }

// `order` has every container that the stack ever carries, lowest first. On any leg, those that are
// aboard stand on each other in that order. No tier is stored, so there's no way to write a gap.
pub type Stack { pub readonly rating: Rating, pub readonly order: List<Container> }
  claim fits(@rating, @order)

pub spec fn fits(rating: Rating, order: [Container]) -> Bool {
  every leg in 0..max_ports {
    can_carry(rating, order.filter(container => container.is_aboard(leg)))
  }
}

pub spec fn can_carry(rating: Rating, pile: [Container]) -> Bool {
  pile.size <= rating.tiers
    and pile.sum(container => container.weight) <= rating.limit
    and every tier in 0..pile.size {
      if pile[tier].is_reefer { tier < rating.sockets }
    }
}

// They have the same containers, and put them in the same pile on every leg.
pub spec fn looks_same(a: [Container], b: [Container]) -> Bool {
  is_permutation(a, b) and every leg in 0..max_ports {
    a.filter(container => container.is_aboard(leg))
      == b.filter(container => container.is_aboard(leg))
  }
}

// Leg -1 is the way to the first port, on which the stack is empty.
pub proof fn always_carries(stack: Stack, leg: Int) {
  require -1 <= leg < max_ports
  claim can_carry(stack.rating, stack.order.filter(container => container.is_aboard(leg)))
}

// Taking a container away only makes a stack lower and lighter.
pub proof fn fits_without(rating: Rating, order: [Container], at: Int) {
  require 0 <= at < order.size and fits(rating, order)
  claim fits(rating, order.without(at))
}

pub proof fn carries_less(
  rating: Rating,
  below: [Container],
  gone: [Container],
  above: [Container],
) {
  require can_carry(rating, below + gone + above)
  claim can_carry(rating, below + above)
}

pub fn aboard(order: [Container], leg: Int) -> List<Container> {
  claim result == order.filter(container => container.from <= leg < container.to)

  order.filter(container => container.is_aboard(leg))
}

pub fn inserted(order: [Container], at: Size, container: Container) -> List<Container> {
  order[..at] + [container] + order[at..]
}

// Fails with the first leg on which the order would break a limit.
pub fn Stack.new(rating: Rating, take order: List<Container>) -> Stack {
  claim succeeds == fits(rating, order)
  claim if succeeds { result.rating == rating and result.order == order }

  for leg in 0..max_ports {
    if find_fault(rating, aboard(order, leg)) is some(fault) { fail Breach { leg, fault } }
  }

  Stack { rating, order }
}

pub fn Stack.empty(rating: Rating) -> Stack { Stack { rating, order: [] } }

pub fn find_fault(rating: Rating, pile: [Container]) -> Fault? {
  claim (result is none) == can_carry(rating, pile)

  if pile.size > rating.tiers { return :too_tall }

  weight = total_weight(pile)
  if weight > rating.limit { return :too_heavy(weight) }

  for tier, container in pile {
    if container.is_reefer and tier >= rating.sockets { return :unpowered(container) }
  }

  none
}

// What stands in the stack on a leg, from the bottom up. It's empty before and after the voyage.
pub fn Stack.pile(self, leg: Int) -> List<Container> {
  claim result.size <= @rating.tiers
  claim result.sum(container => container.weight) <= @rating.limit
  claim every tier in @rating.sockets..result.size { not result[tier].is_reefer }

  aboard(@order, leg)
}

pub fn Stack.only_shipped(self, closed_calls: Int) -> Stack {
  claim result.rating == @rating
    and result.order == @order.filter(it => it.is_shipped(closed_calls))

  Stack(@rating, @order.filter(it => it.is_shipped(closed_calls))) catch _ {
    panic("taking containers away only makes a stack lower and lighter")
  }
}
