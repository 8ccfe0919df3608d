// Changes the bay's stacks and their limits, under a plan that already has cargo.
import ./history { later_cargo_makes_no_history }
import ./plan { Plan, Voyage, has_same_cargo, has_same_past, max_stacks }
import ./refit { Refit, has_ratings, restacked }
import ./stack { Breach, Limit, Rating, aboard, can_carry, find_fault, fits }

// What can't change, since that would alter a call that's closed.
pub type Settled = stack_count | tolerance | limit(stack: Size, rating: Rating, breach: Breach)

// The ship could have sailed from each closed call as it did, and with the same balance.
spec fn suits_past(plan: Plan, ratings: [Rating], tolerance: Limit) -> Bool {
  if plan.voyage.closed_calls > 0 {
    ratings.size == plan.stacks.size
      and tolerance == plan.voyage.tolerance
      and every at, stack in plan.stacks {
        every leg in 0..plan.voyage.closed_calls {
          can_carry(ratings[at], aboard(stack.order, leg))
        }
      }
  }
}

fn check_ratings(plan: Plan, ratings: [Rating], tolerance: Limit) {
  claim succeeds == suits_past(plan, ratings, tolerance)

  if not plan.is_under_way() { return }
  if ratings.size != plan.stacks.size { fail Settled.stack_count }
  if tolerance != plan.voyage.tolerance { fail Settled.tolerance }
  for at, stack in plan.stacks {
    for leg in 0..plan.voyage.closed_calls {
      if find_fault(ratings[at], aboard(stack.order, leg)) is some(fault) {
        fail Settled.limit(at, ratings[at], Breach { leg, fault })
      }
    }
  }
}

// Stacks are added and removed on the starboard side.
pub fn with_ratings(plan: Plan, ratings: [Rating], tolerance: Limit) -> Refit {
  claim succeeds == (1 <= ratings.size <= max_stacks and suits_past(plan, ratings, tolerance))
  claim if succeeds {
    has_ratings(result.plan.stacks, ratings)
      and result.plan.voyage == (Voyage { ..plan.voyage, tolerance })
  }

  claim if succeeds {
    has_same_cargo(result.plan, plan) and has_same_past(result.plan, plan)
  }

  // A stack that keeps its new limits is left as it was.
  claim if succeeds {
    every at in 0..min(ratings.size, plan.stacks.size) {
      if fits(ratings[at], plan.stacks[at].order) {
        result.plan.stacks[at].order == plan.stacks[at].order
      }
    }
  }

  check_ratings(plan, ratings, tolerance)
  orders = plan.stacks.map(stack => stack.order)
  proof flat_map_same(orders, order => order, plan.stacks, stack => stack.order)
  refitted = restacked(Voyage { ..plan.voyage, tolerance }, ratings, orders, plan.quay, :new_limits)
  prove has_same_past(refitted.plan, plan) by {
    if plan.is_under_way() {
      later_cargo_makes_no_history(refitted.plan.stacks, plan.stacks, plan.voyage.closed_calls)
    }
  }

  refitted
}
