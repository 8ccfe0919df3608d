// Fits a plan's cargo into its stacks again, after a change that may have left them too little
// room. Later cargo that no longer fits goes back to the quay.
import ./container { Container }
import ./history { has_same_shipped }
import ./plan { Plan, Voyage, cargo_of, can_wait, is_bookable, max_stacks }
import ./room { Alteration, Cause, refilled }
import ./stack { Breach, Rating, Stack, fits }

// A plan after such a change. `evicted` has what went back to the quay. If that's the container
// that was corrected, `breach` has the stack that could no longer take it, and why.
pub data Refit { plan: Plan, evicted: List<Container> = [], breach: (Size, Breach)? = none }

pub spec fn has_ratings(stacks: [Stack], ratings: [Rating]) -> Bool {
  stacks.size == ratings.size and every at, stack in stacks { stack.rating == ratings[at] }
}

// The stack has all of the order that couldn't be evicted, and is that order if it fits.
pub spec fn is_refilled(stack: Stack, order: [Container], change: Alteration) -> Bool {
  has_same_shipped(stack.order, order, change.closed_calls)
    and order.all(it => change.may_evict(it) or stack.order.has(it))
    and if fits(stack.rating, order) and change.keeps_order() { stack.order == order }
}

spec fn all_fit(ratings: [Rating], orders: [List<Container>]) -> Bool {
  ratings.size == orders.size and every at, order in orders { fits(ratings[at], order) }
}

// There may be more ratings than orders, or fewer.
pub fn restacked(
  voyage: Voyage,
  ratings: [Rating],
  orders: [List<Container>],
  quay: [Container],
  cause: Cause,
) -> Refit {
  proved require can_wait(quay, voyage)
    and (voyage.closed_calls == 0 or ratings.size == orders.size)
  spec cargo = orders.flat_map(order => order) + quay
  spec change = Alteration { cause, closed_calls: voyage.closed_calls }
  claim succeeds
    == (1 <= ratings.size <= max_stacks
      and voyage.ports.all_distinct(port => port.code)
      and voyage.closed_calls < voyage.ports.size
      and is_bookable(cargo, voyage))
  claim if succeeds {
    result.plan.voyage == voyage and has_ratings(result.plan.stacks, ratings)
  }

  claim if succeeds {
    is_permutation(cargo_of(result.plan.stacks, result.plan.quay), cargo)
  }

  claim if succeeds { result.plan.quay == quay + result.evicted }
  claim if succeeds {
    every at in 0..min(ratings.size, orders.size) {
      is_refilled(result.plan.stacks[at], orders[at], change)
    }
  }

  claim if succeeds and change.keeps_order() and all_fit(ratings, orders) {
    result.evicted.is_empty()
  }

  alteration = Alteration { cause, closed_calls: voyage.closed_calls }
  var stacks = List<Stack>(), evicted = List<Container>()
  for at, rating in ratings {
    invariant has_ratings(stacks, ratings[..at]) and can_wait(evicted, voyage)
    invariant every done in 0..min(at, orders.size) {
      is_refilled(stacks[done], orders[done], change)
    }

    invariant is_permutation(
      cargo_of(stacks, evicted),
      orders[..min(at, orders.size)].flat_map(order => order),
    )
    invariant if change.keeps_order() and all_fit(ratings, orders) { evicted.is_empty() }

    stacks.push(
      if at < orders.size {
        refilled(rating, orders[at], alteration, edit evicted)
      } else {
        Stack.empty(rating)
      }
    )
  }

  evicted.append(orders[min(ratings.size, orders.size)..].flat_map(order => order))
  prove is_permutation(cargo_of(stacks, quay + evicted), cargo)
  proof permutation_distinct(cargo_of(stacks, quay + evicted), cargo, container => container.code)
  Refit { plan: Plan(voyage, stacks, quay + evicted), evicted }
}
