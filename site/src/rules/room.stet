// Makes room in one stack, after a change to its limits, or to its cargo's trips or weights.
//
// A stack's order also ranks containers that are never aboard together. Nothing shows that, so
// when a change under way brings two together, it mustn't decide which is lower, or who can stay.
import ./container { Container }
import ./history { has_same_shipped }
import ./stack { Rating, Stack, fits }

// Why a stack may no longer take all its cargo.
pub type Cause =
  | new_limits
  // `earlier` has each container that was altered, as it was before, by the code that it has now.
  | new_trips(earlier: Map<Text, Container>)
  // `heavier` has the codes of the containers that weigh more than they did.
  | new_weights(heavier: Set<Text>)

// A change to a stack, made once the ship had sailed from `closed_calls` calls.
pub data Alteration { cause: Cause, closed_calls: Int }

// Nothing is ranked afresh before the ship has sailed, or if no trip has changed.
pub spec fn Alteration.keeps_order(self) -> Bool {
  @closed_calls == 0 or @cause is not :new_trips(_)
}

// Only later cargo ever makes room, and for new weights, only what got heavier.
pub fn Alteration.may_evict(self, container: Container) -> Bool {
  not container.is_shipped(@closed_calls) and match @cause {
    :new_limits | :new_trips(_) => true
    :new_weights(heavier) => heavier.has(container.code)
  }
}

// Whether the two were aboard together before the change.
fn Alteration.had_met(self, a: Container, b: Container) -> Bool {
  :new_trips(earlier) = @cause else return a.meets(b)
  (earlier.get(a.code) else a).meets(earlier.get(b.code) else b)
}

// Whether these two have to keep the order that they had.
fn Alteration.ranks(self, a: Container, b: Container) -> Bool {
  (a.is_shipped(@closed_calls) and b.is_shipped(@closed_calls)) or (a.meets(b) and @had_met(a, b))
}

fn Alteration.brings_together(self, order: [Container]) -> Bool {
  claim if @cause is not :new_trips(_) { not result }

  @cause is :new_trips(_) and order.any(a => order.any(b => a.meets(b) and not @had_met(a, b)))
}

// Builds a stack again from the bottom. A container that may be evicted stays if that leaves room
// for all those that may not, which have to fit by themselves.
pub fn refilled(
  rating: Rating,
  order: [Container],
  change: Alteration,
  edit evicted: List<Container>,
) -> Stack {
  claim result.rating == rating
  claim is_permutation(result.order + evicted, order + old evicted)
  claim has_same_shipped(result.order, order, change.closed_calls)
  claim every gone in evicted {
    (old evicted).has(gone) or not gone.is_shipped(change.closed_calls)
  }

  claim order.all(it => change.may_evict(it) or result.order.has(it))
  claim if fits(rating, order) and change.keeps_order() {
    result.order == order and evicted == old evicted
  }

  if arranged(rating, order, change) is some(whole) { return whole }

  var kept = List<Container>()
  for at, container in order {
    invariant is_permutation(kept + evicted, order[..at] + old evicted)
    invariant every gone in evicted {
      (old evicted).has(gone) or not gone.is_shipped(change.closed_calls)
    }

    invariant has_same_shipped(kept, order[..at], change.closed_calls)
    invariant order[..at].all(it => change.may_evict(it) or kept.has(it))

    trial = copy kept + [container] + order[at + 1..].filter(it => not change.may_evict(it))
    if change.may_evict(container) and arranged(rating, trial, change) is none {
      evicted.push(container)
    } else {
      kept.push(container)
    }
  }

  arranged(rating, kept, change) else panic("each container that was kept left room for the rest")
}

// A stack of all these containers, if they can keep its limits.
pub fn arranged(rating: Rating, order: [Container], change: Alteration) -> Stack? {
  claim if result is some(stack) {
    stack.rating == rating
      and is_permutation(stack.order, order)
      and has_same_shipped(stack.order, order, change.closed_calls)
  }

  claim if change.keeps_order() {
    if fits(rating, order) { result?.order == order } else { result is none }
  }

  is_unsettled = change.closed_calls > 0 and change.brings_together(order)
  Stack(rating, if is_unsettled { try reranked(rating, order, change) } else { order }) catch _ {
    return none
  }
}

// Works from the top down, and takes the last to be loaded of those that could be on top. That
// only lowers the rest, so if any order gives every reefer power, this one does.
fn reranked(rating: Rating, order: [Container], change: Alteration) -> List<Container>? {
  claim if result is some(ranked) {
    is_permutation(ranked, order) and has_same_shipped(ranked, order, change.closed_calls)
  }

  var left: List<Container> = order, ranked = List<Container>()
  while not left.is_empty() {
    invariant is_permutation(left + ranked, order)
    invariant has_same_shipped(left + ranked, order, change.closed_calls)

    top = try next_on_top(rating, left, change)
    proof passes_no_shipped(left, top, change.closed_calls)
    ranked.insert(0, left.remove(top))
  }

  ranked
}

proof fn passes_no_shipped(order: [Container], top: Size, closed_calls: Int) {
  require top < order.size
  require if order[top].is_shipped(closed_calls) {
    order[top + 1..].all(it => not it.is_shipped(closed_calls))
  }

  claim has_same_shipped(order.without(top) + [order[top]], order, closed_calls)

  prove order == order[..top] + [order[top]] + order[top + 1..]
}

fn next_on_top(rating: Rating, order: [Container], change: Alteration) -> Size? {
  claim if result is some(top) {
    top < order.size and order[top + 1..].all(higher => not change.ranks(order[top], higher))
  }

  var best: Size? = none
  for at, container in order {
    if order[at + 1..].any(higher => change.ranks(container, higher)) { continue }
    if container.is_reefer and not has_power_on_top(rating, order, container) { continue }
    if best is some(other) and order[other].from > container.from { continue }
    best = at
  }

  best
}

fn has_power_on_top(rating: Rating, order: [Container], reefer: Container) -> Bool {
  for leg in reefer.from..reefer.to {
    if order.count(it => it.is_aboard(leg)) > rating.sockets { return false }
  }

  true
}
