// Makes room in one stack, after a change to its limits or to its cargo's trips.
import ./container { Container }
import ./stack { Rating, Stack, fits }

pub spec fn has_same_shipped(a: [Container], b: [Container], closed_calls: Int) -> Bool {
  a.filter(it => it.is_shipped(closed_calls)) == b.filter(it => it.is_shipped(closed_calls))
}

// Builds a stack again from the bottom. Any later cargo that would break a limit goes to the quay.
// The shipped containers have to fit by themselves.
pub fn refilled(
  rating: Rating,
  order: [Container],
  closed_calls: Int,
  edit quay: List<Container>,
) -> Stack {
  claim result.rating == rating
  claim is_permutation(result.order + quay, order + old quay)
  claim has_same_shipped(result.order, order, closed_calls)
  claim if fits(rating, order) { result.order == order }

  if stack_of(rating, order) is some(whole) { return whole }

  var kept = List<Container>()
  for at, container in order {
    invariant is_permutation(kept + quay, order[..at] + old quay)
    invariant has_same_shipped(kept, order[..at], closed_calls)

    trial = copy kept + [container] + order[at + 1..].filter(it => it.is_shipped(closed_calls))
    if container.is_shipped(closed_calls) or stack_of(rating, trial) is not none {
      kept.push(container)
    } else {
      quay.push(container)
    }
  }

  stack_of(rating, kept) else panic("each container that was kept left room for the shipped ones")
}

fn stack_of(rating: Rating, order: [Container]) -> Stack? {
  Stack(rating, order) catch _ { return none }
}
