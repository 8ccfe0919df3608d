// Adds and removes containers, and sees that none is booked twice.
import ./container { Container, all_but, identity }
import ./history { later_cargo_makes_no_history }
import ./placing { send_to_quay }
import ./plan {
  Flaw, Plan, Voyage, can_wait, cargo_of, has_same_limits, has_same_past, is_bookable,
  is_rearrangement,
}
import ./stack { Stack }

spec fn times_booked(cargo: [Container], number: Text) -> Int {
  cargo.count(container => identity(container.code) == number)
}

// No container is booked twice, however it's spelled, unless it was booked that often before.
pub spec fn books_none_again(after: [Container], before: [Container]) -> Bool {
  opaque
  every number: Text {
    times_booked(after, number) <= max(times_booked(before, number), 1)
  }
}

// None of them is in the cargo, and none is there twice.
spec fn are_new(containers: [Container], cargo: [Container]) -> Bool {
  opaque
  every at, container in containers {
    times_booked(cargo + containers[..at], identity(container.code)) == 0
  }
}

// This isn't a rule of Plan, since one that was saved with a container twice still has to open.
fn refuse_repeats(containers: [Container], cargo: [Container]) {
  claim succeeds == are_new(containers, cargo)

  var numbers = cargo.map(container => identity(container.code))
  for at, container in containers {
    invariant numbers == (cargo + containers[..at]).map(it => identity(it.code))
    invariant are_new(containers[..at], cargo)

    number = identity(container.code)
    if numbers.find(number) is some(first) {
      fail Flaw.repeated_container((cargo + containers)[first].code)
    }

    numbers.push(number)
  }
}

// New containers wait on the quay.
pub fn added(plan: Plan, containers: [Container]) -> Plan {
  spec cargo = cargo_of(plan.stacks, plan.quay)
  claim if succeeds {
    books_none_again(cargo_of(result.stacks, result.quay), cargo)
  }

  claim succeeds
    == (are_new(containers, cargo)
      and is_bookable(cargo + containers, plan.voyage)
      and can_wait(containers, plan.voyage))
  claim if succeeds {
    result.voyage == plan.voyage
      and result.stacks == plan.stacks
      and result.quay == plan.quay + containers
  }

  refuse_repeats(containers, plan.cargo())
  proof adding_books_none_again(containers, cargo)
  Plan(plan.voyage, plan.stacks, plan.quay + containers)
}

pub fn removed(plan: Plan, code: Str) -> Plan {
  claim fails == plan.has_shipped(code)
  claim if succeeds { has_same_past(result, plan) }
  claim if succeeds {
    has_same_limits(result, plan) and result.quay == all_but(plan.quay, code)
  }

  claim if succeeds {
    every at, stack in plan.stacks { result.stacks[at].order == all_but(stack.order, code) }
  }

  claim if succeeds {
    cargo_of(result.stacks, result.quay) == all_but(cargo_of(plan.stacks, plan.quay), code)
  }

  ashore = send_to_quay(plan, code)
  proof gone_from_bay(ashore.stacks, plan.stacks, code)
  Plan(ashore.voyage, ashore.stacks, ashore.quay.filter(it => it.code != code)) catch _ {
    prove false  // This is never reached.
    panic("less cargo can't make a plan flawed")
  }
}

proof fn gone_from_bay(after: [Stack], before: [Stack], code: Str) {
  require after.size == before.size
  require every at, stack in before { after[at].order == all_but(stack.order, code) }
  claim after.flat_map(stack => stack.order) == all_but(before.flat_map(stack => stack.order), code)

  if before.size > 0 {
    gone_from_bay(after[..after.size - 1], before[..before.size - 1], code)
  }
}

// Takes later cargo out of the plan, and books it again with new details. It then waits on the
// quay. It may be given another spelling of its own number.
pub fn rebooked(plan: Plan, original: Container, container: Container) -> Plan {
  proved require cargo_of(plan.stacks, plan.quay).has(original) and not plan.is_shipped(original)
  spec before = cargo_of(plan.stacks, plan.quay)
  claim succeeds == can_rebook(plan, original, container)
  claim if succeeds {
    has_same_limits(result, plan) and has_same_past(result, plan)
  }

  claim if succeeds {
    result.quay == all_but(plan.quay, original.code) + [container]
      and cargo_of(result.stacks, result.quay) == all_but(before, original.code) + [container]
  }

  claim if succeeds {
    every at, stack in plan.stacks {
      result.stacks[at].order == all_but(stack.order, original.code)
    }
  }

  rest = removed(plan, original.code) catch _ {
    prove false  // This is never reached.
    panic("later cargo can always be removed")
  }

  if identity(container.code) != identity(original.code) {
    refuse_repeats([container], rest.cargo())
  }

  Plan(rest.voyage, rest.stacks, rest.quay + [container])
}

// Its number is its own or a new one, its ports are on the route, and it loads at an open call.
pub spec fn can_rebook(plan: Plan, original: Container, container: Container) -> Bool {
  others = all_but(cargo_of(plan.stacks, plan.quay), original.code)
  is_bookable(others + [container], plan.voyage)
    and not plan.is_shipped(container)
    and has_free_number(container, original, others)
}

pub spec fn has_free_number(
  container: Container,
  original: Container,
  others: [Container],
) -> Bool {
  identity(container.code) == identity(original.code) or are_new([container], others)
}

proof fn booked_once(containers: [Container], cargo: [Container], number: Text) {
  require are_new(containers, cargo)
  claim times_booked(cargo + containers, number) <= max(times_booked(cargo, number), 1)

  if containers.size > 0 {
    booked_once(containers[..containers.size - 1], cargo, number)
  }
}

proof fn adding_books_none_again(containers: [Container], cargo: [Container]) {
  require are_new(containers, cargo)
  claim books_none_again(cargo + containers, cargo)

  prove every number: Text {
    times_booked(cargo + containers, number) <= max(times_booked(cargo, number), 1)
  } by {
    booked_once(containers, cargo, number)
  }
}

pub proof fn correcting_books_none_again(
  after: [Container],
  before: [Container],
  original: Container,
  container: Container,
) {
  spec code = original.code

  require before.has(original) and is_permutation(after, all_but(before, code) + [container])
  require has_free_number(container, original, all_but(before, code))

  claim books_none_again(after, before)

  prove every number: Text {
    times_booked(all_but(before, code), number) <= times_booked(before, number)
  }

  prove times_booked(all_but(before, code), identity(container.code))
    < max(times_booked(before, identity(container.code)), 1)
}

// Starts a new voyage, with every call open.
pub fn cleared(plan: Plan) -> Plan {
  claim result.voyage == (Voyage { ..plan.voyage, closed_calls: 0 })
  claim result.stacks.map(stack => stack.rating) == plan.stacks.map(stack => stack.rating)
  claim cargo_of(result.stacks, result.quay).is_empty()

  stacks = plan.stacks.map(stack => Stack.empty(stack.rating))
  Plan(Voyage { ..plan.voyage, closed_calls: 0 }, stacks, []) catch _ {
    prove false  // This is never reached.
    panic("an empty bay can't be flawed")
  }
}

// Only shipped containers stay in the bay.
pub fn all_ashore(plan: Plan) -> Plan {
  claim is_rearrangement(result, plan)
  claim every at, stack in plan.stacks {
    result.stacks[at].order == stack.order.filter(it => plan.is_shipped(it))
  }

  claim result.quay == cargo_of(plan.stacks, plan.quay).filter(it => not plan.is_shipped(it))

  stacks = plan.stacks.map(stack => stack.only_shipped(plan.voyage.closed_calls))
  quay = plan.cargo().filter(it => not plan.is_shipped(it))
  proof later_cargo_makes_no_history(stacks, plan.stacks, plan.voyage.closed_calls)
  proof shipped_in_bay(stacks, plan.stacks, plan.voyage.closed_calls)
  prove is_permutation(cargo_of(stacks, quay), cargo_of(plan.stacks, plan.quay))
  proof permutation_distinct(
    cargo_of(stacks, quay),
    cargo_of(plan.stacks, plan.quay),
    it => it.code,
  )
  Plan(plan.voyage, stacks, quay) catch _ {
    prove false  // This is never reached.
    panic("this cargo was already in the plan")
  }
}

proof fn shipped_in_bay(after: [Stack], before: [Stack], closed_calls: Int) {
  require after.size == before.size
  require every at, stack in before {
    after[at].order == stack.order.filter(it => it.is_shipped(closed_calls))
  }

  claim after.flat_map(stack => stack.order)
    == before.flat_map(stack => stack.order).filter(it => it.is_shipped(closed_calls))

  if before.size > 0 {
    shipped_in_bay(after[..after.size - 1], before[..before.size - 1], closed_calls)
  }
}
