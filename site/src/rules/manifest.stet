// Adds, corrects and removes containers.
import ./container { Container, all_but, identity }
import ./history { later_cargo_makes_no_history }
import ./placing { send_to_quay }
import ./plan {
  Flaw, Plan, Spot, Voyage, can_wait, cargo_of, code_is_only_at, has_same_limits, has_same_past,
  is_bookable, is_rearrangement, plus,
}
import ./refit { Refit }
import ./room { Alteration, arranged }
import ./stack { Stack, fits, inserted }

spec fn times_booked(cargo: [Container], number: Text) -> Int {
  cargo.count(container => identity(container.code) == number)
}

// No container is booked twice, however it's spelled, unless it was booked that often before.
spec fn books_none_again(after: [Container], before: [Container]) -> Bool {
  opaque
  every number: Text {
    times_booked(after, number) <= max(times_booked(before, number), 1)
  }
}

// None of them is in the cargo, and none is there twice.
spec fn are_new(containers: [Container], cargo: [Container]) -> Bool {
  opaque
  every at, container in containers {
    times_booked(cargo + containers[..at], identity(container.code)) == 0
  }
}

// This isn't a rule of Plan, since one that was saved with a container twice still has to open.
fn refuse_repeats(containers: [Container], cargo: [Container]) {
  claim succeeds == are_new(containers, cargo)

  var numbers = cargo.map(container => identity(container.code))
  for at, container in containers {
    invariant numbers == (cargo + containers[..at]).map(it => identity(it.code))
    invariant are_new(containers[..at], cargo)

    number = identity(container.code)
    if numbers.find(number) is some(first) {
      fail Flaw.repeated_container((cargo + containers)[first].code)
    }

    numbers.push(number)
  }
}

// New containers wait on the quay.
pub fn added(plan: Plan, containers: [Container]) -> Plan {
  spec cargo = cargo_of(plan.stacks, plan.quay)
  claim if succeeds {
    books_none_again(cargo_of(result.stacks, result.quay), cargo)
  }

  claim succeeds
    == (are_new(containers, cargo)
      and is_bookable(cargo + containers, plan.voyage)
      and can_wait(containers, plan.voyage))
  claim if succeeds {
    result.voyage == plan.voyage
      and result.stacks == plan.stacks
      and result.quay == plan.quay + containers
  }

  refuse_repeats(containers, plan.cargo())
  proof adding_books_none_again(containers, cargo)
  Plan(plan.voyage, plan.stacks, plan.quay + containers)
}

pub fn removed(plan: Plan, code: Str) -> Plan {
  claim fails == plan.has_shipped(code)
  claim if succeeds { has_same_past(result, plan) }
  claim if succeeds {
    has_same_limits(result, plan) and result.quay == all_but(plan.quay, code)
  }

  claim if succeeds {
    every at, stack in plan.stacks { result.stacks[at].order == all_but(stack.order, code) }
  }

  claim if succeeds {
    cargo_of(result.stacks, result.quay) == all_but(cargo_of(plan.stacks, plan.quay), code)
  }

  ashore = send_to_quay(plan, code)
  proof gone_from_bay(ashore.stacks, plan.stacks, code)
  Plan(ashore.voyage, ashore.stacks, ashore.quay.filter(it => it.code != code)) catch _ {
    prove false  // This is never reached.
    panic("less cargo can't make a plan flawed")
  }
}

proof fn gone_from_bay(after: [Stack], before: [Stack], code: Str) {
  require after.size == before.size
  require every at, stack in before { after[at].order == all_but(stack.order, code) }
  claim after.flat_map(stack => stack.order) == all_but(before.flat_map(stack => stack.order), code)

  if before.size > 0 {
    gone_from_bay(after[..after.size - 1], before[..before.size - 1], code)
  }
}

spec fn with_correction(order: [Container], code: Str, container: Container) -> [Container] {
  order.map(it => if it.code == code { container } else { it })
}

// Whether `number` spells that of the container `code` in this cargo.
fn is_own_number(cargo: [Container], code: Str, number: Str) -> Bool {
  cargo.any(it => it.code == code and identity(it.code) == identity(number))
}

// A container weighs what it weighs, so a correction isn't refused for breaking a stack's limit.
// The container keeps its place if it can, and otherwise goes back to the quay.
pub fn corrected(plan: Plan, code: Str, container: Container) -> Refit {
  spec before = cargo_of(plan.stacks, plan.quay)
  spec others = all_but(before, code)
  spec cargo = others + [container]
  claim if succeeds {
    books_none_again(cargo_of(result.plan.stacks, result.plan.quay), before)
  } by {
    correcting_books_none_again(
      cargo_of(result.plan.stacks, result.plan.quay),
      before,
      code,
      container,
    )
  }

  claim succeeds
    == (is_bookable(cargo, plan.voyage)
      and not plan.has_shipped(code)
      and not plan.is_shipped(container)
      and (is_own_number(before, code, container.code) or are_new([container], others)))
  claim if succeeds {
    has_same_limits(result.plan, plan)
      and has_same_past(result.plan, plan)
      and is_permutation(cargo_of(result.plan.stacks, result.plan.quay), cargo)
  }

  claim if succeeds {
    every at, stack in plan.stacks {
      amended = with_correction(stack.order, code, container)
      order = result.plan.stacks[at].order
      if fits(stack.rating, amended) {
        order == amended
      } else {
        order == all_but(stack.order, code)
          or (plan.is_under_way() and is_permutation(order, amended))
      }
    }
  }

  rest = removed(plan, code)
  if not is_own_number(plan.cargo(), code, container.code) {
    refuse_repeats([container], rest.cargo())
  }

  waiting = Plan(rest.voyage, rest.stacks, rest.quay + [container])
  spot = plan.spot_of(code) else return Refit { plan: waiting }
  prove every at, stack in plan.stacks {
    with_correction(stack.order, code, container)
      == plus(waiting.stacks[at].order, at, spot, container)
  } by {
    code_is_only_at(plan, spot, at)
  }

  stowed = waiting.stowed(waiting.quay.size - 1, spot) catch breach {
    if squeezed_in(waiting, waiting.quay.size - 1, spot, plan.at(spot)) is some(kept) {
      return Refit { plan: kept }
    }

    return Refit { plan: waiting, evicted: [container], breach: (spot.stack, breach) }
  }

  Refit { plan: stowed }
}

// Under way, a new trip doesn't cost a container its stack if another order would take it, among
// cargo that it hadn't met.
fn squeezed_in(plan: Plan, waiting: Size, spot: Spot, original: Container) -> Plan? {
  proved require waiting < plan.quay.size and spot.stack < plan.stacks.size
  spec amended = plus(plan.stacks[spot.stack].order, spot.stack, spot, plan.quay[waiting])
  claim if result is some(kept) {
    plan.is_under_way()
      and is_rearrangement(kept, plan)
      and is_permutation(kept.stacks[spot.stack].order, amended)
      and every at, stack in plan.stacks { at == spot.stack or kept.stacks[at] == stack }
  }

  if not plan.is_under_way() { return none }

  (stack, container) = (plan.stacks[spot.stack], plan.quay[waiting])
  earlier = Map.of([original], it => (Text(container.code), it))
  change = Alteration { cause: :new_trips(earlier), closed_calls: plan.voyage.closed_calls }
  fuller = try arranged(stack.rating, inserted(stack.order, spot.at, container), change)
  plan.stowed_as(waiting, spot.stack, fuller.order) catch _ { panic("that order keeps the limits") }
}

proof fn booked_once(containers: [Container], cargo: [Container], number: Text) {
  require are_new(containers, cargo)
  claim times_booked(cargo + containers, number) <= max(times_booked(cargo, number), 1)

  if containers.size > 0 {
    booked_once(containers[..containers.size - 1], cargo, number)
  }
}

proof fn adding_books_none_again(containers: [Container], cargo: [Container]) {
  require are_new(containers, cargo)
  claim books_none_again(cargo + containers, cargo)

  prove every number: Text {
    times_booked(cargo + containers, number) <= max(times_booked(cargo, number), 1)
  } by {
    booked_once(containers, cargo, number)
  }
}

proof fn correcting_books_none_again(
  after: [Container],
  before: [Container],
  code: Str,
  container: Container,
) {
  require is_permutation(after, all_but(before, code) + [container])
  require is_own_number(before, code, container.code) or are_new([container], all_but(before, code))
  claim books_none_again(after, before)

  prove every number: Text {
    times_booked(all_but(before, code), number) <= times_booked(before, number)
  }

  prove times_booked(all_but(before, code), identity(container.code))
    < max(times_booked(before, identity(container.code)), 1)
}

// Starts a new voyage, with every call open.
pub fn cleared(plan: Plan) -> Plan {
  claim result.voyage == (Voyage { ..plan.voyage, closed_calls: 0 })
  claim result.stacks.map(stack => stack.rating) == plan.stacks.map(stack => stack.rating)
  claim cargo_of(result.stacks, result.quay).is_empty()

  stacks = plan.stacks.map(stack => Stack.empty(stack.rating))
  Plan(Voyage { ..plan.voyage, closed_calls: 0 }, stacks, []) catch _ {
    prove false  // This is never reached.
    panic("an empty bay can't be flawed")
  }
}

// Only shipped containers stay in the bay.
pub fn all_ashore(plan: Plan) -> Plan {
  claim is_rearrangement(result, plan)
  claim every at, stack in plan.stacks {
    result.stacks[at].order == stack.order.filter(it => plan.is_shipped(it))
  }

  claim result.quay == cargo_of(plan.stacks, plan.quay).filter(it => not plan.is_shipped(it))

  stacks = plan.stacks.map(stack => stack.only_shipped(plan.voyage.closed_calls))
  quay = plan.cargo().filter(it => not plan.is_shipped(it))
  proof later_cargo_makes_no_history(stacks, plan.stacks, plan.voyage.closed_calls)
  proof shipped_in_bay(stacks, plan.stacks, plan.voyage.closed_calls)
  prove is_permutation(cargo_of(stacks, quay), cargo_of(plan.stacks, plan.quay))
  proof permutation_distinct(
    cargo_of(stacks, quay),
    cargo_of(plan.stacks, plan.quay),
    it => it.code,
  )
  Plan(plan.voyage, stacks, quay) catch _ {
    prove false  // This is never reached.
    panic("this cargo was already in the plan")
  }
}

proof fn shipped_in_bay(after: [Stack], before: [Stack], closed_calls: Int) {
  require after.size == before.size
  require every at, stack in before {
    after[at].order == stack.order.filter(it => it.is_shipped(closed_calls))
  }

  claim after.flat_map(stack => stack.order)
    == before.flat_map(stack => stack.order).filter(it => it.is_shipped(closed_calls))

  if before.size > 0 {
    shipped_in_bay(after[..after.size - 1], before[..before.size - 1], closed_calls)
  }
}
