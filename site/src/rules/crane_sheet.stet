// A call's lifts, in the order that they're made, and the balance after each.
import ./balance { Balance, balance_of }
import ./container { Container, PortIndex, Tonnes, total_weight }
import ./crane {
  Lift, any_order_does_call, any_order_keeps_limits, does_call, is_reordering, keeps_limits,
  pile_after, tier_by_tier,
}
import ./leveling { most_level }
import ./plan { Plan }
import ./stack { Stack, aboard }

pub data CraneSheet { lifts: List<Lift>, balances: List<Balance> } where balances.size == lifts.size

// What each stack weighs after these lifts.
spec fn weights_after(stacks: [Stack], port: PortIndex, lifts: [Lift]) -> [Tonnes] {
  range_list(0, stacks.size).map(at => weight_after(aboard(stacks[at].order, port - 1), at, lifts))
}

spec fn weight_after(start: [Container], stack: Int, lifts: [Lift]) -> Tonnes {
  claim if pile_after(start, stack, lifts) is some(pile) { result == pile.sum(it => it.weight) }

  lift = lifts.last() else return start.sum(it => it.weight)
  before = weight_after(start, stack, lifts[..lifts.size - 1])
  if lift.stack == stack { before + lift.gain() } else { before }
}

spec fn is_balance_after(balance: Balance, plan: Plan, port: PortIndex, lifts: [Lift]) -> Bool {
  opaque
  weights = weights_after(plan.stacks, port, lifts)
  balance.port == weights[..weights.size / 2].sum()
    and balance.starboard == weights[(weights.size + 1) / 2..].sum()
    and balance.tolerance == plan.voyage.tolerance
}

pub fn sheet_for(plan: Plan, port: PortIndex) -> CraneSheet {
  claim is_reordering(result.lifts, tier_by_tier(plan.stacks, port), plan.stacks.size)
  claim every at, balance in result.balances {
    is_balance_after(balance, plan, port, result.lifts[..at + 1])
  }

  // The usual order is kept if it stays within what's allowed, and no other goes further out.
  spec by_tiers = with_balances(plan, port, tier_by_tier(plan.stacks, port))
  claim if by_tiers.balances.all(it => it.is_within_tolerance()) { result == by_tiers }
  claim every balance in result.balances {
    by_tiers.balances.any(it => balance.difference() <= it.difference())
  }

  usual = with_balances(plan, port, tier_by_tier(plan.stacks, port))
  worst = usual.lift_to_warn_of() else return usual
  to_beat = usual.balances[worst].difference()
  arrival = balance_of(weights_on_arrival(plan, port), plan.voyage.tolerance)
  proposed = most_level(usual.lifts, plan.stacks.size, arrival, to_beat) else return usual
  if not is_reordering(proposed, usual.lifts, plan.stacks.size) { return usual }

  leveled = with_balances(plan, port, proposed)
  if leveled.balances.all(it => it.difference() < to_beat) { leveled } else { usual }
}

pub proof fn every_sheet_is_safe(plan: Plan, port: PortIndex, at: Size, done: Size) {
  spec lifts = sheet_for(plan, port).lifts

  require at < plan.stacks.size and done <= lifts.size

  claim does_call(lifts, plan.stacks, port)
  claim keeps_limits(lifts[..done], plan.stacks[at], at, port)

  any_order_does_call(lifts, plan.stacks, port)
  any_order_keeps_limits(lifts, plan.stacks, port, at, done)
}

fn weights_on_arrival(plan: Plan, port: PortIndex) -> List<Tonnes> {
  plan.stacks.map(stack => total_weight(stack.pile(port - 1)))
}

// These lifts, with the balance after each.
fn with_balances(plan: Plan, port: PortIndex, lifts: [Lift]) -> CraneSheet {
  claim result.lifts == lifts
  claim every at, balance in result.balances {
    is_balance_after(balance, plan, port, lifts[..at + 1])
  }

  var weights = weights_on_arrival(plan, port)
  var balances = List<Balance>()
  for done, lift in lifts {
    invariant balances.size == done and weights == weights_after(plan.stacks, port, lifts[..done])
    invariant every at, balance in balances {
      is_balance_after(balance, plan, port, lifts[..at + 1])
    }

    weights[lift.stack] += lift.gain()
    prove weights == weights_after(plan.stacks, port, lifts[..done + 1])
    after = balance_of(weights, plan.voyage.tolerance)
    prove is_balance_after(after, plan, port, lifts[..done + 1])
    balances.push(after)
  }

  CraneSheet { lifts, balances }
}

// The first lift to reach the greatest difference, if that's more than is allowed.
pub fn CraneSheet.lift_to_warn_of(self) -> Size? {
  claim (result is none) == @balances.all(it => (it.port - it.starboard).abs() <= it.tolerance)
  claim if result is some(worst) {
    worst < @balances.size and every at, balance in @balances {
      balance.excess() <= @balances[worst].excess()
        and if at < worst { balance.excess() < @balances[worst].excess() }
    }
  }

  excesses = @balances.map(balance => balance.excess())
  greatest = try excesses.max()
  if greatest > 0.0 { excesses.find(greatest) } else { none }
}

// The calls whose sheets have a warning.
pub fn lopsided_calls(sheets: [CraneSheet]) -> List<Size> {
  claim every port in 0..sheets.size {
    result.has(port) == (sheets[port].lift_to_warn_of() is not none)
  }

  var calls = List<Size>()
  for port, sheet in sheets {
    if sheet.lift_to_warn_of() is not none { calls.push(port) }
  }

  calls
}
