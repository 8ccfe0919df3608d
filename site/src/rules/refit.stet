// Changes the bay or the route under a plan that already has cargo. What no longer fits goes back
// to the quay.
import ./container { Container, PortIndex }
import ./plan { Plan, Port, Voyage }
import ./stack { Limit, Rating, Stack }

// Stacks are added and removed on the starboard side.
pub fn with_ratings(plan: Plan, ratings: [Rating], tolerance: Limit) -> Plan {
  orders = plan.stacks.map(stack => stack.order)
  restacked(Voyage { ..plan.voyage, tolerance }, ratings, orders, plan.quay)
}

// `was` is the code that the port had on the old route, if it was on it.
pub data Call { port: Port, was: Text? }

// The new route doesn't call at both of this container's ports, or calls in the wrong order.
pub data Stranded { container: Container }

pub fn with_route(plan: Plan, name: Str, calls: [Call]) -> Plan {
  positions = plan.voyage.ports.map(port => calls.find_where(call => call.was == port.code))
  orders = plan.stacks.map(stack => stack.order.map(container => rerouted(container, positions)))
  quay = plan.quay.map(container => rerouted(container, positions))
  voyage = Voyage { ..plan.voyage, name, ports: calls.map(call => call.port) }
  restacked(voyage, plan.stacks.map(stack => stack.rating), orders, quay)
}

// `positions` says where each of the old route's ports is on the new one.
fn rerouted(container: Container, positions: [Int?]) -> Container {
  if positions[container.from] is some(from) and positions[container.to] is some(to) and from < to {
    return Container { ..container, from: PortIndex(from), to: PortIndex(to) }
  }

  fail Stranded { container }
}

// Builds each stack again from the bottom, and leaves out any container that would break a limit.
fn restacked(
  voyage: Voyage,
  ratings: [Rating],
  orders: [List<Container>],
  take quay: List<Container>,
) -> Plan {
  var stacks = ratings.map(rating => Stack.empty(rating))
  for at, order in orders {
    for container in order {
      if stacks.get(at) is some(stack) and topped(stack, container) is some(taller) {
        stacks[at] = taller
      } else {
        quay.push(container)
      }
    }
  }

  Plan(voyage, stacks, quay)
}

fn topped(stack: Stack, container: Container) -> Stack? {
  Stack(stack.rating, stack.order + [container]) catch _ { return none }
}
