// Makes room in one stack, after a change to its limits or to its cargo's trips.
//
// A stack's order also ranks containers that are never aboard together. Nothing shows that, so
// when a change under way brings two together, it mustn't decide which is lower, or who can stay.
import ./container { Container }
import ./history { has_same_shipped }
import ./stack { Rating, Stack, fits }

// What a change has to respect. `earlier` has each container that it altered, as it was before, by
// the code that it has now.
pub data Past { closed_calls: Int, earlier: Map<Text, Container> = Map() }

// Nothing is ranked afresh before the ship has sailed, or if no trip has changed.
pub spec fn Past.keeps_order(self) -> Bool { @closed_calls == 0 or @earlier.is_empty() }

fn Past.met(self, a: Container, b: Container) -> Bool {
  (@earlier.get(a.code) else a).meets(@earlier.get(b.code) else b)
}

// Whether these two have to keep the order that they had.
fn Past.ranks(self, a: Container, b: Container) -> Bool {
  (a.is_shipped(@closed_calls) and b.is_shipped(@closed_calls)) or (a.meets(b) and @met(a, b))
}

fn Past.brings_together(self, order: [Container]) -> Bool {
  claim if @earlier.is_empty() { not result }

  order.any(a => order.any(b => a.meets(b) and not @met(a, b)))
}

// Builds a stack again from the bottom. Any later cargo that would break a limit goes to the quay.
// The shipped containers have to fit by themselves.
pub fn refilled(
  rating: Rating,
  order: [Container],
  past: Past,
  edit quay: List<Container>,
) -> Stack {
  claim result.rating == rating
  claim is_permutation(result.order + quay, order + old quay)
  claim has_same_shipped(result.order, order, past.closed_calls)
  claim every gone in quay {
    (old quay).has(gone) or not gone.is_shipped(past.closed_calls)
  }

  claim if fits(rating, order) and past.keeps_order() { result.order == order }

  if arranged(rating, order, past) is some(whole) { return whole }

  var kept = List<Container>()
  for at, container in order {
    invariant is_permutation(kept + quay, order[..at] + old quay)
    invariant every gone in quay {
      (old quay).has(gone) or not gone.is_shipped(past.closed_calls)
    }

    invariant has_same_shipped(kept, order[..at], past.closed_calls)

    trial = copy kept + [container] + order[at + 1..].filter(it => it.is_shipped(past.closed_calls))
    if container.is_shipped(past.closed_calls) or arranged(rating, trial, past) is not none {
      kept.push(container)
    } else {
      quay.push(container)
    }
  }

  arranged(rating, kept, past)
    else panic("each container that was kept left room for the shipped ones")
}

// A stack of all these containers, if they can keep its limits.
pub fn arranged(rating: Rating, order: [Container], past: Past) -> Stack? {
  claim if result is some(stack) {
    stack.rating == rating
      and is_permutation(stack.order, order)
      and has_same_shipped(stack.order, order, past.closed_calls)
  }

  claim if past.keeps_order() {
    if fits(rating, order) { result?.order == order } else { result is none }
  }

  is_unsettled = past.closed_calls > 0 and past.brings_together(order)
  Stack(rating, if is_unsettled { try reranked(rating, order, past) } else { order }) catch _ {
    return none
  }
}

// Works from the top down, and takes the last to be loaded of those that could be on top. That
// only lowers the rest, so if any order gives every reefer power, this one does.
fn reranked(rating: Rating, order: [Container], past: Past) -> List<Container>? {
  claim if result is some(ranked) {
    is_permutation(ranked, order) and has_same_shipped(ranked, order, past.closed_calls)
  }

  var left: List<Container> = order, ranked = List<Container>()
  while not left.is_empty() {
    invariant is_permutation(left + ranked, order)
    invariant has_same_shipped(left + ranked, order, past.closed_calls)

    top = try next_on_top(rating, left, past)
    proof passes_no_shipped(left, top, past.closed_calls)
    ranked.insert(0, left.remove(top))
  }

  ranked
}

proof fn passes_no_shipped(order: [Container], top: Size, closed_calls: Int) {
  require top < order.size
  require if order[top].is_shipped(closed_calls) {
    order[top + 1..].all(it => not it.is_shipped(closed_calls))
  }

  claim has_same_shipped(order.without(top) + [order[top]], order, closed_calls)

  prove order == order[..top] + [order[top]] + order[top + 1..]
}

fn next_on_top(rating: Rating, order: [Container], past: Past) -> Size? {
  claim if result is some(top) {
    top < order.size and order[top + 1..].all(higher => not past.ranks(order[top], higher))
  }

  var best: Size? = none
  for at, container in order {
    if order[at + 1..].any(higher => past.ranks(container, higher)) { continue }
    if container.is_reefer and not has_power_on_top(rating, order, container) { continue }
    if best is some(other) and order[other].from > container.from { continue }
    best = at
  }

  best
}

fn has_power_on_top(rating: Rating, order: [Container], reefer: Container) -> Bool {
  for leg in reefer.from..reefer.to {
    if order.count(it => it.is_aboard(leg)) > rating.sockets { return false }
  }

  true
}
