// The crane's lifts at one call, and the orders in which they can be made.
import ./blocking { Work, blockers, work_at }
import ./container { Container, PortIndex, Tonnes }
import ./stack { Stack, aboard, always_carries, can_carry, carries_less, max_tiers }

pub table Kind | label: Str  | is_off: Bool {
  discharge    | "Discharge" | true
  lift_off     | "Lift off"  | true
  put_back     | "Put back"  | false
  load         | "Load"      | false
}

// Stacks are counted from the port side and tiers from the bottom, both from 0.
pub data Lift { kind: Kind, container: Container, stack: Size, tier: Size }

// The weight that it adds to its stack.
pub fn Lift.gain(self) -> Tonnes {
  if @kind.is_off { -@container.weight } else { @container.weight }
}

// What a stack holds after some lifts. It's none if one of them would take a container that isn't
// on top, or would set one down anywhere but directly on top.
pub spec fn pile_after(start: [Container], stack: Int, lifts: [Lift]) -> [Container]? {
  lift = lifts.last() else return some(start)
  pile = try pile_after(start, stack, lifts[..lifts.size - 1])
  if lift.stack != stack { return some(pile) }

  if lift.kind.is_off {
    if pile.size != lift.tier + 1 or pile[lift.tier] != lift.container { return none }
    some(pile[..lift.tier])
  } else {
    if pile.size != lift.tier { return none }
    some(pile + [lift.container])
  }
}

pub spec fn handled(lifts: [Lift], stack: Int, kind: Kind) -> [Container] {
  lifts.filter(lift => lift.stack == stack and lift.kind == kind).map(lift => lift.container)
}

// A lift's name follows from the container's trip.
spec fn is_named_truly(lift: Lift, port: Int) -> Bool {
  match lift.kind {
    :discharge => lift.container.to == port
    :load => lift.container.from == port
    :lift_off | :put_back => lift.container.from < port < lift.container.to
  }
}

// Nothing is set down until all that has to come off is off.
spec fn clears_first(lifts: [Lift]) -> Bool {
  every later in 0..lifts.size {
    every earlier in 0..later {
      if lifts[later].kind.is_off { lifts[earlier].kind.is_off }
    }
  }
}

// These lifts do a call's work, in whatever order they go between the stacks.
pub spec fn does_call(lifts: [Lift], stacks: [Stack], port: PortIndex) -> Bool {
  // No rehandle hides under another name, or in a stack that isn't there.
  are_accounted_for(lifts, stacks.size, port)
    and every at in 0..stacks.size { does_stack(lifts, stacks[at].order, at, port) }
}

// Every lift is possible, and they turn the stack as it arrives into the stack as it's to sail.
// Each blocker is lifted off once and put back once, and nothing else is.
spec fn does_stack(lifts: [Lift], order: [Container], stack: Int, port: PortIndex) -> Bool {
  opaque
  pile_after(aboard(order, port - 1), stack, lifts) == some(aboard(order, port)[..])
    and handled(lifts, stack, :lift_off).reversed() == blockers(order, port)
    and handled(lifts, stack, :put_back) == blockers(order, port)
}

// After these lifts, the stack keeps its limits of weight, height and power.
pub spec fn keeps_limits(lifts: [Lift], stack: Stack, at: Int, port: PortIndex) -> Bool {
  pile_after(aboard(stack.order, port - 1), at, lifts) is some(pile)
    and can_carry(stack.rating, pile)
}

// The usual order clears the bay from the top tier down and then fills it from the bottom up, a
// whole tier at a time, starting each on the port side.
pub fn tier_by_tier(stacks: [Stack], port: PortIndex) -> List<Lift> {
  claim does_call(result, stacks, port)
  claim clears_first(result)

  works = stacks.map(stack => work_at(stack.order, port))
  var lifts = List<Lift>()
  for tier in reverse 0..max_tiers {
    invariant every at in 0..works.size { is_cleared(works[at], at, port, lifts, tier) }
    invariant are_accounted_for(lifts, works.size, port)
    invariant lifts.all(lift => lift.kind.is_off)

    clear_tier(edit lifts, works, tier, port)
  }

  for tier in 0..max_tiers {
    invariant every at in 0..works.size { is_filled(works[at], at, port, lifts, tier) }
    invariant are_accounted_for(lifts, works.size, port)
    invariant clears_first(lifts)

    fill_tier(edit lifts, works, tier, port)
  }

  prove every at in 0..stacks.size { does_stack(lifts, stacks[at].order, at, port) } by {
    filled_to_the_top(lifts, stacks[at], at, port)
  }

  lifts
}

proof fn filled_to_the_top(lifts: [Lift], stack: Stack, at: Int, port: PortIndex) {
  require is_filled(work_at(stack.order, port), at, port, lifts, max_tiers)
  claim does_stack(lifts, stack.order, at, port)

  always_carries(stack, port)
}

pub fn in_stack(lifts: [Lift], stack: Int) -> List<Lift> {
  lifts.filter(lift => lift.stack == stack)
}

// They're the same lifts, and each stack's own are in the same order.
pub fn is_reordering(lifts: [Lift], usual: [Lift], stack_count: Size) -> Bool {
  claim result
    == (lifts.all(lift => lift.stack < stack_count)
      and every stack in 0..stack_count { in_stack(lifts, stack) == in_stack(usual, stack) })

  for stack in 0..stack_count {
    if in_stack(lifts, stack) != in_stack(usual, stack) { return false }
  }

  lifts.all(lift => lift.stack < stack_count)
}

pub proof fn any_order_does_call(lifts: [Lift], stacks: [Stack], port: PortIndex) {
  require is_reordering(lifts, tier_by_tier(stacks, port), stacks.size)
  claim does_call(lifts, stacks, port)

  usual = tier_by_tier(stacks, port)
  prove every lift in lifts { usual.has(lift) } by { is_among(lift, lifts, usual) }

  prove every at in 0..stacks.size { does_stack(lifts, stacks[at].order, at, port) } by {
    only_own_lifts_count(aboard(stacks[at].order, port - 1), at, lifts)
    only_own_lifts_count(aboard(stacks[at].order, port - 1), at, usual)
  }
}

pub proof fn any_order_keeps_limits(
  lifts: [Lift],
  stacks: [Stack],
  port: PortIndex,
  at: Size,
  done: Size,
) {
  require is_reordering(lifts, tier_by_tier(stacks, port), stacks.size)
  require at < stacks.size and done <= lifts.size
  claim keeps_limits(lifts[..done], stacks[at], at, port)

  (arriving, sailing) = (aboard(stacks[at].order, port - 1), aboard(stacks[at].order, port))
  usual = tier_by_tier(stacks, port)
  only_own_lifts_count(arriving, at, usual)
  only_own_lifts_count(arriving, at, lifts[..done])
  each_stack_clears_first(usual, at)
  own = usual.filter(lift => lift.stack == at)
  made = lifts[..done].filter(lift => lift.stack == at)
  own_lifts_so_far(lifts, usual, at, done)
  is_lower_part(arriving, at, own, made.size)
  if pile_after(arriving, at, made) is some(part) {
    whole = if part.is_prefix_of(arriving) { arriving } else { sailing }
    always_carries(stacks[at], port - 1)
    always_carries(stacks[at], port)
    carries_less(stacks[at].rating, part, whole[part.size..], [])
  }
}

proof fn is_among(lift: Lift, lifts: [Lift], usual: [Lift]) {
  require lifts.has(lift) and in_stack(lifts, lift.stack) == in_stack(usual, lift.stack)
  claim usual.has(lift)
}

proof fn only_own_lifts_count(start: [Container], stack: Int, lifts: [Lift]) {
  spec own = lifts.filter(lift => lift.stack == stack)
  claim pile_after(start, stack, lifts) == pile_after(start, stack, own)
  claim every kind: Kind { handled(lifts, stack, kind) == handled(own, stack, kind) }

  if lifts.size > 0 { only_own_lifts_count(start, stack, lifts[..lifts.size - 1]) }
}

proof fn own_lifts_so_far(lifts: [Lift], usual: [Lift], stack: Int, done: Size) {
  require done <= lifts.size and in_stack(lifts, stack) == in_stack(usual, stack)
  claim lifts[..done]
    .filter(lift => lift.stack == stack)
    .is_prefix_of(usual.filter(lift => lift.stack == stack))

  prove lifts == lifts[..done] + lifts[done..]
}

proof fn each_stack_clears_first(lifts: [Lift], stack: Int) {
  require clears_first(lifts)
  claim clears_first(lifts.filter(lift => lift.stack == stack))

  if lifts.size > 0 { each_stack_clears_first(lifts[..lifts.size - 1], stack) }
}

// Partway through, a stack is the lower part of how it began or of how it ends.
proof fn is_lower_part(start: [Container], stack: Int, lifts: [Lift], done: Int) {
  require 0 <= done <= lifts.size and clears_first(lifts)
  claim if pile_after(start, stack, lifts) is some(end) {
    pile_after(start, stack, lifts[..done]) is some(pile)
      and (pile.is_prefix_of(start) or pile.is_prefix_of(end))
  }

  if done < lifts.size {
    is_lower_part(start, stack, lifts[..lifts.size - 1], done)
    if lifts[lifts.size - 1].kind.is_off { only_lowers(start, stack, lifts[..done]) }
  }
}

proof fn only_lowers(start: [Container], stack: Int, lifts: [Lift]) {
  require lifts.all(lift => lift.kind.is_off)
  claim if pile_after(start, stack, lifts) is some(pile) { pile.is_prefix_of(start) }

  if lifts.size > 0 { only_lowers(start, stack, lifts[..lifts.size - 1]) }
}

// The bay partway through a call, for showing the crane at work. `lifts` is the start of its
// sequence.
pub fn piles_during(stacks: [Stack], port: PortIndex, lifts: [Lift]) -> List<List<Container>> {
  claim result.size == stacks.size
  claim every at in 0..stacks.size {
    if pile_after(aboard(stacks[at].order, port - 1), at, lifts) is some(real) {
      result[at] == real
    }
  }

  var piles = stacks.map(stack => stack.pile(port - 1))
  for done, lift in lifts {
    invariant every at in 0..stacks.size {
      if pile_after(aboard(stacks[at].order, port - 1), at, lifts[..done]) is some(real) {
        piles[at] == real
      }
    }

    edit pile = piles[lift.stack]
    if lift.kind.is_off { _ = pile.pop() } else { pile.push(lift.container) }
  }

  piles
}

// The blockers that these lifts have taken off and haven't yet put back.
pub fn set_aside(lifts: [Lift]) -> List<Container> {
  var ashore = List<Container>()
  for lift in lifts {
    if lift.kind is :lift_off { ashore.push(lift.container) }
    if lift.kind is :put_back { ashore.retain(container => container != lift.container) }
  }

  ashore
}

fn clear_tier(edit lifts: List<Lift>, works: [Work], tier: Size, port: PortIndex) {
  proved require every at in 0..works.size { is_cleared(works[at], at, port, lifts, tier + 1) }
  proved require every work in works { work.off.all(it => it.is_aboard(port - 1)) }
  proved require are_accounted_for(lifts, works.size, port)
  proved require lifts.all(lift => lift.kind.is_off)
  claim lifts.all(lift => lift.kind.is_off)
  claim every at in 0..works.size { is_cleared(works[at], at, port, lifts, tier) }
  claim are_accounted_for(lifts, works.size, port)

  for stack, work in works {
    invariant every at in 0..works.size {
      is_cleared(works[at], at, port, lifts, if at < stack { tier } else { tier + 1 })
    }

    container = work.off.get(tier - work.untouched.size) else continue
    kind: Kind = if container.passes(port) { :lift_off } else { :discharge }
    lifts.push(Lift { kind, container, stack, tier })
  }
}

fn fill_tier(edit lifts: List<Lift>, works: [Work], tier: Size, port: PortIndex) {
  proved require every at in 0..works.size { is_filled(works[at], at, port, lifts, tier) }
  proved require every work in works { work.on.all(it => it.is_aboard(port)) }
  proved require are_accounted_for(lifts, works.size, port)
  proved require clears_first(lifts)
  claim clears_first(lifts)
  claim every at in 0..works.size { is_filled(works[at], at, port, lifts, tier + 1) }
  claim are_accounted_for(lifts, works.size, port)

  for stack, work in works {
    invariant every at in 0..works.size {
      is_filled(works[at], at, port, lifts, if at < stack { tier + 1 } else { tier })
    }

    container = work.on.get(tier - work.untouched.size) else continue
    kind: Kind = if container.passes(port) { :put_back } else { :load }
    lifts.push(Lift { kind, container, stack, tier })
  }
}

spec fn are_accounted_for(lifts: [Lift], stack_count: Int, port: Int) -> Bool {
  every lift in lifts { is_named_truly(lift, port) and lift.stack < stack_count }
}

// The lifts have taken off all that has to go from this tier and above.
spec fn is_cleared(work: Work, stack: Int, port: PortIndex, lifts: [Lift], tier: Int) -> Bool {
  left = min(max(tier - work.untouched.size, 0), work.off.size)
  pile_after(work.untouched + work.off, stack, lifts) == some(work.untouched + work.off[..left])
    and handled(lifts, stack, :lift_off).reversed()
      == work.off[left..].filter(it => it.passes(port))
    and handled(lifts, stack, :put_back).is_empty()
}

// They've also set down all that belongs below this tier.
spec fn is_filled(work: Work, stack: Int, port: PortIndex, lifts: [Lift], tier: Int) -> Bool {
  placed = min(max(tier - work.untouched.size, 0), work.on.size)
  pile_after(work.untouched + work.off, stack, lifts) == some(work.untouched + work.on[..placed])
    and handled(lifts, stack, :lift_off).reversed() == work.off.filter(it => it.passes(port))
    and handled(lifts, stack, :put_back) == work.on[..placed].filter(it => it.passes(port))
}
