// Gives many containers new weights at once.
import ./container { Container, Weight, identity }
import ./plan { Plan }
import ./stack { Stack }

// Each is under the identity of its container's number.
pub type Weights = Map<Text, Weight>

// `evicted` has the containers that had become too heavy for their stacks, and are now on the quay.
pub data Reweighing { plan: Plan, changed: Size, already_right: Size, evicted: List<Container> }

// These shipped containers would get new weights, which would alter the calls that are closed.
pub data AlreadySailed { cargo: List<Container> }

fn listed_weight(container: Container, weights: Weights) -> Weight? {
  weights.get(identity(container.code))
}

fn weighed(container: Container, weights: Weights) -> Container {
  Container { ..container, weight: listed_weight(container, weights) else container.weight }
}

fn is_heavier(container: Container, weights: Weights) -> Bool {
  weighed(container, weights).weight > container.weight
}

// As with a correction by hand, a weight isn't refused for breaking a stack's limit.
pub fn reweighed(plan: Plan, weights: Weights) -> Reweighing {
  changed = plan.cargo().filter(it => weighed(it, weights) != it)
  shipped = changed.filter(it => plan.is_shipped(it))
  if not shipped.is_empty() { fail AlreadySailed { cargo: shipped } }

  var stacks = List<Stack>(), evicted = List<Container>()
  for stack in plan.stacks { stacks.push(reweighed_stack(stack, weights, edit evicted)) }

  quay = plan.quay.map(it => weighed(it, weights)) + evicted
  updated = Plan(plan.voyage, stacks, quay) catch _ { panic("weights can't make a plan flawed") }
  already_right = plan.cargo().count(it => listed_weight(it, weights) == it.weight)
  Reweighing { plan: updated, changed: changed.size, already_right, evicted }
}

// Works from the bottom up. One that got heavier stays if that leaves room for all that didn't.
fn reweighed_stack(stack: Stack, weights: Weights, edit evicted: List<Container>) -> Stack {
  var kept = List<Container>()
  for at, container in stack.order {
    now = weighed(container, weights)
    if is_heavier(container, weights) {
      trial = copy kept + [now] + sure_to_stay(stack.order[at + 1..], weights)
      _ = Stack(stack.rating, trial) catch _ {
        evicted.push(now)
        continue
      }
    }

    kept.push(now)
  }

  Stack(stack.rating, kept) catch _ { panic("each container that was kept left room for the rest") }
}

fn sure_to_stay(order: [Container], weights: Weights) -> List<Container> {
  order.filter(it => not is_heavier(it, weights)).map(it => weighed(it, weights))
}
