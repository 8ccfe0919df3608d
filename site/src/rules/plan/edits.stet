// The ways to rearrange a plan's later cargo. Each gives a new plan or fails, so an edit that's
// refused leaves nothing half done.
part of plan

pub fn Plan.refuse_if_shipped(self, spot: Spot) {
  claim @has(spot) and fails == @is_shipped(@at(spot))

  if @is_shipped(@at(spot)) { fail Shipped { container: @at(spot) } }
}

// Takes a container back to the end of the quay.
pub fn Plan.unstowed(self, spot: Spot) -> Plan {
  proved require @has(spot) and not @is_shipped(@at(spot))
  claim is_rearrangement(result, self)
  claim result.quay == @quay + [@at(spot)]
  claim every at, stack in @stacks {
    result.stacks[at].order == order_if_taken_out(stack.order, at, spot)
  }

  var stacks = copy @stacks, order = @stacks[spot.stack].order
  container = order.remove(spot.at)
  set_order(edit stacks, spot.stack, order) catch _ {
    // This is never reached, so any container can be taken back to the quay.
    prove false by {
      fits_without(@stacks[spot.stack].rating, @stacks[spot.stack].order, spot.at)
    }

    panic("taking a container away only makes a stack lower and lighter")
  }

  var quay = copy @quay
  quay.push(container)
  proof later_cargo_makes_no_history(stacks, @stacks, @voyage.closed_calls)
  @rearranged(stacks, quay)
}

// Stows a container at a spot, and leaves the rest of that stack in its order. `waiting` is the
// container's position on the quay.
pub fn Plan.stowed_at(self, waiting: Size, spot: Spot) -> Plan {
  claim succeeds == fits(
    @stacks[spot.stack].rating,
    order_if_put_in(@stacks[spot.stack].order, spot.stack, spot, @quay[waiting]),
  )
  claim if succeeds {
    is_rearrangement(result, self) and result.quay == @quay.without(waiting)
  }

  claim if succeeds {
    every at, stack in @stacks {
      result.stacks[at].order == order_if_put_in(stack.order, at, spot, @quay[waiting])
    }
  }

  var stacks = @stacks, quay = @quay, order = @stacks[spot.stack].order
  order.insert(spot.at, quay.remove(waiting))
  set_order(edit stacks, spot.stack, order)
  proof later_cargo_makes_no_history(stacks, @stacks, @voyage.closed_calls)
  @rearranged(stacks, quay)
}

// Stows a container from the quay by replacing a stack with `fuller`, which has it in, and may rank
// the rest of the later cargo differently.
pub fn Plan.with_fuller_stack(self, waiting: Size, stack: Size, take fuller: Stack) -> Plan {
  proved require waiting < @quay.size and stack < @stacks.size
  proved require fuller.rating == @stacks[stack].rating
  proved require is_permutation(fuller.order, @stacks[stack].order + [@quay[waiting]])
  proved require has_same_shipped(fuller.order, @stacks[stack].order, @voyage.closed_calls)
  claim is_rearrangement(result, self) and result.stacks[stack] == fuller
  claim every at in 0..@stacks.size { at == stack or result.stacks[at] == @stacks[at] }

  var stacks = @stacks, quay = @quay
  _ = quay.remove(waiting)
  set_stack(edit stacks, stack, fuller)
  proof later_cargo_makes_no_history(stacks, @stacks, @voyage.closed_calls)
  @rearranged(stacks, quay)
}

// `to` is a position in the order that's left once the container has been taken out.
pub fn Plan.moved(self, from: Spot, to: Spot) -> Plan {
  claim if succeeds { is_rearrangement(result, self) and result.quay == @quay }
  claim if succeeds {
    every at, stack in result.stacks { stack.order == @order_if_moved(at, from, to) }
  }

  claim succeeds
    == (not @is_shipped(@at(from))
      and every at, stack in @stacks { fits(stack.rating, @order_if_moved(at, from, to)) })

  @refuse_if_shipped(from)
  @unstowed(from).stowed_at(@quay.size, to)
}

pub fn Plan.swapped(self, a: Spot, b: Spot) -> Plan {
  claim if succeeds { is_rearrangement(result, self) and result.quay == @quay }
  claim if succeeds {
    every at, stack in result.stacks { stack.order == @order_if_swapped(at, a, b) }
  }

  claim if succeeds { not @is_shipped(@at(a)) and not @is_shipped(@at(b)) }
  claim if @has(a) and @has(b) and not @is_shipped(@at(a)) and not @is_shipped(@at(b)) {
    succeeds == every at, stack in @stacks { fits(stack.rating, @order_if_swapped(at, a, b)) }
  }

  @refuse_if_shipped(a)
  @refuse_if_shipped(b)
  if a.stack != b.stack { return @swapped_across(a, b) }

  var stacks = @stacks, order = @stacks[a.stack].order
  proof replaces_later_cargo(order, a.at, @at(b), @voyage.closed_calls)
  proof replaces_later_cargo(order.with_item_at(a.at, @at(b)), b.at, @at(a), @voyage.closed_calls)
  order.swap(a.at, b.at)
  set_order(edit stacks, a.stack, order)
  proof later_cargo_makes_no_history(stacks, @stacks, @voyage.closed_calls)
  @rearranged(stacks, @quay)
}

fn Plan.swapped_across(self, a: Spot, b: Spot) -> Plan {
  proved require a.stack != b.stack and @has(a) and @has(b)
  proved require not @is_shipped(@at(a)) and not @is_shipped(@at(b))
  claim if succeeds { is_rearrangement(result, self) and result.quay == @quay }
  claim if succeeds {
    every at, stack in result.stacks { stack.order == @order_if_swapped(at, a, b) }
  }

  claim succeeds == every at, stack in @stacks { fits(stack.rating, @order_if_swapped(at, a, b)) }

  var stacks = @stacks, first = @stacks[a.stack].order, second = @stacks[b.stack].order
  proof replaces_later_cargo(first, a.at, @at(b), @voyage.closed_calls)
  proof replaces_later_cargo(second, b.at, @at(a), @voyage.closed_calls)
  first[a.at] = @stacks[b.stack].order[b.at]
  second[b.at] = @stacks[a.stack].order[a.at]
  set_order(edit stacks, a.stack, first)
  set_order(edit stacks, b.stack, second)
  proof later_cargo_makes_no_history(stacks, @stacks, @voyage.closed_calls)
  @rearranged(stacks, @quay)
}

// Ranks afresh containers that are never aboard together, so the bay looks the same on every leg.
pub fn Plan.with_hidden_order(self, stack: Size, order: [Container]) -> Plan {
  require stack < @stacks.size
  proved require looks_same(order, @stacks[stack].order)
  claim is_rearrangement(result, self) and result.quay == @quay
  claim result.stacks[stack].order == order
  claim every at in 0..@stacks.size { at == stack or result.stacks[at] == @stacks[at] }

  var stacks = copy @stacks
  set_order(edit stacks, stack, order) catch _ {
    prove false  // This is never reached.
    panic("the piles are the same, so they keep the same limits")
  }

  proof lookalikes_sailed_alike(order, @stacks[stack].order, @voyage.closed_calls)
  proof stack_by_stack(stacks, @stacks, @voyage.closed_calls)
  @rearranged(stacks, @quay)
}

fn set_order(edit stacks: List<Stack>, at: Size, order: [Container]) {
  claim succeeds == fits((old stacks)[at].rating, order)

  set_stack(edit stacks, at, Stack(stacks[at].rating, order))
}

// The last claim says that the bay loses just the old order, and gains just the new one.
fn set_stack(edit stacks: List<Stack>, at: Size, take stack: Stack) {
  claim stacks.size == old stacks.size and stacks[at] == stack
  claim every other in 0..stacks.size { other == at or stacks[other] == (old stacks)[other] }
  claim every container: Container {
    cargo_of(stacks, (old stacks)[at].order).count_of(container)
      == cargo_of(old stacks, stack.order).count_of(container)
  }

  proof orders_around(stacks, at)
  stacks[at] = stack
  proof orders_around(stacks, at)
  prove stacks[..at] == (old stacks)[..at] and stacks[at + 1..] == (old stacks)[at + 1..]
}

fn Plan.rearranged(self, take stacks: List<Stack>, take quay: List<Container>) -> Plan {
  proved require stacks.size == @stacks.size
  proved require is_permutation(cargo_of(stacks, quay), cargo_of(@stacks, @quay))
  proved require can_wait(quay, @voyage)

  // The same cargo in another order still has no code twice.
  proof permutation_distinct(
    cargo_of(stacks, quay),
    cargo_of(@stacks, @quay),
    container => container.code,
  )
  Plan { voyage: copy @voyage, stacks, quay }
}
