// Changes the bay under a plan that already has cargo. What no longer fits goes back to the quay.
import ./container { Container }
import ./plan { Plan, Voyage }
import ./stack { Limit, Rating, Stack }

// Stacks are added and removed on the starboard side.
pub fn with_ratings(plan: Plan, ratings: [Rating], tolerance: Limit) -> Plan {
  orders = plan.stacks.map(stack => stack.order)
  restacked(Voyage { ..plan.voyage, tolerance }, ratings, orders, plan.quay)
}

// Builds each stack again from the bottom, and leaves out any container that would break a limit.
fn restacked(
  voyage: Voyage,
  ratings: [Rating],
  orders: [List<Container>],
  take quay: List<Container>,
) -> Plan {
  var stacks = ratings.map(rating => Stack.empty(rating))
  for at, order in orders {
    for container in order {
      if stacks.get(at) is some(stack) and topped(stack, container) is some(taller) {
        stacks[at] = taller
      } else {
        quay.push(container)
      }
    }
  }

  Plan(voyage, stacks, quay)
}

fn topped(stack: Stack, container: Container) -> Stack? {
  Stack(stack.rating, stack.order + [container]) catch _ { return none }
}
