// Proposes swaps and moves, and ranks them by quick estimates. Nothing here has to be right for the
// plan to be safe, since advice.stet makes each change and judges it again before it's offered.
import ./balance { Balance, balances, side_of }
import ./blocking { count_rehandles }
import ./container { Container, Tonnes }
import ./plan { Plan, Spot }
import ./stack { Stack, inserted }

pub type Change = swap(Spot, Spot) | move(Spot, Spot)

// `eased` is how much nearer the tolerance the change brings the legs that are beyond it.
data Estimate { change: Change, saved: Int, eased: Tonnes }

// The changes to one container that look as if they'd help, best first.
pub fn proposals(plan: Plan, from: Spot) -> List<Change> {
  legs = balances(plan)
  var estimates = within_stack(plan.stacks[from.stack].order, from)
  for stack in 0..plan.stacks.size {
    if stack == from.stack { continue }
    estimates.append(swaps_into(plan, legs, from, stack))
    estimates.append(moves_into(plan, legs, from, stack))
  }

  estimates.retain(it => it.saved > 0 or (it.saved == 0 and it.eased > 0.0))
  estimates.sort_by(it => (-it.saved, -it.eased.units, it.change is :move(_, _)))
  estimates.map(it => it.change)
}

fn within_stack(order: [Container], from: Spot) -> List<Estimate> {
  before = count_rehandles(order)
  rest = without(order, from.at)
  var estimates = List<Estimate>()
  for at in 0..order.size {
    to = Spot { stack: from.stack, at }
    var swapped: List<Container> = copy order
    swapped.swap(from.at, at)
    moved = inserted(rest, at, order[from.at])
    estimates.push(Estimate {
      change: :swap(from, to),
      saved: before - count_rehandles(swapped),
      eased: 0.0,
    })

    estimates.push(Estimate {
      change: :move(from, to),
      saved: before - count_rehandles(moved),
      eased: 0.0,
    })
  }

  estimates
}

fn swaps_into(plan: Plan, legs: [Balance], from: Spot, stack: Size) -> List<Estimate> {
  var source = copy plan.stacks[from.stack].order, target = copy plan.stacks[stack].order
  held = plan.at(from)
  before = count_rehandles(source) + count_rehandles(target)
  without_held = shifted(plan, legs, held, from.stack, stack)

  var estimates = List<Estimate>()
  for at, other in plan.stacks[stack].order {
    source[from.at] = other
    target[at] = held
    saved = before - count_rehandles(source) - count_rehandles(target)
    target[at] = other
    if saved < 0 { continue }

    eased = easing(legs, shifted(plan, without_held, other, stack, from.stack)) else continue
    estimates.push(Estimate { change: :swap(from, Spot { stack, at }), saved, eased })
  }

  estimates
}

fn moves_into(plan: Plan, legs: [Balance], from: Spot, stack: Size) -> List<Estimate> {
  held = plan.at(from)
  if not has_room(plan.stacks[stack], held) { return [] }
  eased = easing(legs, shifted(plan, legs, held, from.stack, stack)) else return []

  source = plan.stacks[from.stack].order
  target = plan.stacks[stack].order
  budget =
    count_rehandles(source) - count_rehandles(without(source, from.at)) + count_rehandles(target)
  List.filled_by(target.size + 1, at => Estimate {
    change: :move(from, Spot { stack, at }),
    saved: budget - count_rehandles(inserted(target, at, held)),
    eased,
  })
}

// Whether the stack has the height and the weight to spare, for as long as the container is aboard.
pub fn has_room(stack: Stack, container: Container) -> Bool {
  for leg in container.from..container.to {
    height = stack.order.count(it => it.is_aboard(leg))
    weight: Tonnes = stack.order.sum(it => if it.is_aboard(leg) { Tonnes(it.weight) } else { 0.0 })
    if height >= stack.rating.tiers or weight + container.weight > stack.rating.limit {
      return false
    }
  }

  true
}

fn shifted(
  plan: Plan,
  legs: [Balance],
  container: Container,
  from: Size,
  to: Size,
) -> List<Balance> {
  var after: List<Balance> = legs
  for leg in container.from..container.to {
    after[leg].add(side_of(from, plan.stacks.size), -container.weight)
    after[leg].add(side_of(to, plan.stacks.size), container.weight)
  }

  after
}

// It's none if any leg ends up further beyond the tolerance than it was.
fn easing(before: [Balance], after: [Balance]) -> Tonnes? {
  for leg, earlier in before {
    if after[leg].excess() > earlier.excess() { return none }
  }

  before.sum(leg => leg.excess()) - after.sum(leg => leg.excess())
}

fn without(order: [Container], at: Size) -> List<Container> { order[..at] + order[at + 1..] }
