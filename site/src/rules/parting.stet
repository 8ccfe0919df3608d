// A stack's order also ranks containers that are never aboard together. Nothing shows that, so it
// mustn't decide what goes above a new container and what goes below.
import ./blocking { count_rehandles }
import ./container { Container, PortIndex }
import ./stack { Rating, Stack, aboard, looks_same }

// A stack's containers, as they'd stand below and above a new one.
pub data Parting { below: List<Container>, above: List<Container> }

// Of the partings that put the container in this tier on this leg, and keep the limits, one with
// the fewest rehandles. What a parting costs from a leg on depends only on the container's tier
// there, so it's enough to carry the best one for each tier from leg to leg.
pub fn best_parting(
  stack: Stack,
  container: Container,
  on_leg: PortIndex,
  in_tier: Size,
) -> Parting? {
  claim if result is some(parting) { looks_same(parting.below + parting.above, stack.order) }

  var best: List<Parting> = [Parting { below: [], above: stack.order }]
  for leg in container.from..container.to {
    invariant every it in best { looks_same(it.below + it.above, stack.order) }

    pile = stack.pile(leg)
    var next = List<Parting>()
    for tier in 0..=pile.size {
      if leg == on_leg and tier != in_tier { continue }
      var options = List<Parting>()
      for earlier in best {
        invariant every it in options { looks_same(it.below + it.above, stack.order) }

        option = earlier.raised_over(pile[..tier])
        if option.tier(leg) == tier and (leg < on_leg or option.tier(on_leg) == in_tier) {
          options.push(option)
        }
      }

      if cheapest(options, stack.rating, container, leg) is some(parting) { next.push(parting) }
    }

    best = next
  }

  cheapest(best, stack.rating, container, container.to)
}

fn Parting.tier(self, leg: Int) -> Size { aboard(@below, leg).size }

// Puts these below the parting, along with all that they ever stand on.
fn Parting.raised_over(self, covered: [Container]) -> Parting {
  claim looks_same(result.below + result.above, @below + @above)

  var sunk = List<Container>(), left = List<Container>()
  for at, container in reverse @above {
    invariant looks_same(sunk + left, @above[at..])

    if covered.has(container) or sunk.any(higher => higher.meets(container)) {
      sunk.insert(0, container)
    } else {
      left.insert(0, container)
    }
  }

  Parting { below: @below + sunk, above: left }
}

// It leaves out cargo that's loaded after this leg, which hasn't been parted yet.
fn cheapest(options: [Parting], rating: Rating, container: Container, leg: Int) -> Parting? {
  claim if result is some(parting) { options.has(parting) }

  var best: Parting? = none, fewest = 0
  for option in options {
    order = (option.below + [container] + option.above).filter(it => it.from <= leg)
    stack = Stack(rating, order) catch _ { continue }
    rehandles = count_rehandles(stack.order)
    if best is none or rehandles < fewest { (best, fewest) = (option, rehandles) }
  }

  best
}
