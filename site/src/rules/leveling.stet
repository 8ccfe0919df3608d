// Looks for the order of a call's lifts that keeps the ship most level. Nothing here has to be
// right for a sheet to be safe, since crane_sheet.stet checks and weighs the order again.
//
// The balance only depends on how many lifts each stack has had, which is called a state. The
// search makes one lift after another under a ceiling, and backs out of any state that's a dead
// end. Each order that it finds lowers the ceiling for the next, so a dead end stays one.
import ./balance { Balance, side_of }
import ./container { Tonnes }
import ./crane { Lift, in_stack }

// A call of 20 lifts has at most this many states, when ten stacks have two each, so its search is
// never cut short. A longer one gives up sooner, since every call is searched after each drop.
table most_dead_ends(lift_count: Size) -> Size {
  0..=20 => 3.pow(10)
  else   => 10_000
}

// A lift's shift is what it adds to the starboard side's weight, against the port side's.
// A state's number goes up by a stack's stride with each of that stack's lifts.
data Queue { lifts: List<Lift>, shifts: List<Tonnes>, stride: Int, done: Size = 0 }

// `to_starboard` is how much heavier that side is. `turns` has the stack of each lift that's been
// made, and `patience` limits the dead ends.
type Search {
  queues: List<Queue>,
  tolerance: Tonnes,
  patience: Size,
  to_starboard: Tonnes,
  state: Int = 0,
  turns: List<Size> = [],
  dead_ends: Set<Int> = Set(),
}

// It's none if no order was found whose every difference is less than `to_beat`.
pub fn most_level(
  lifts: [Lift],
  stack_count: Size,
  arrival: Balance,
  to_beat: Tonnes,
) -> List<Lift>? {
  middle = lifts.filter(lift => side_of(lift.stack, stack_count) is :center)
  sides = lifts.filter(lift => side_of(lift.stack, stack_count) is not :center)
  var search = Search {
    queues: queues_of(sides, stack_count),
    tolerance: arrival.tolerance,
    patience: most_dead_ends(sides.size),
    to_starboard: arrival.starboard - arrival.port,
  }

  // Every order ends as the ship sails, so none can do better than that.
  sailing = search.to_starboard + search.queues.sum(queue => queue.shifts.sum())
  good_enough = max(arrival.tolerance, sailing.abs())

  var best: List<Lift>? = none, ceiling = to_beat
  while ceiling > good_enough and search.make_lifts(sides.size, ceiling) {
    var order = List<Lift>()
    ceiling = 0.0
    for _ in sides {
      ceiling = max(ceiling, search.to_starboard.abs())
      order.push(search.undo_lift())
    }

    best = order.reversed()
  }

  // A middle stack doesn't change the balance, so it's worked at the more level end of the call.
  found = try best
  if arrival.difference() < sailing.abs() { middle + found } else { found + middle }
}

fn queues_of(lifts: [Lift], stack_count: Size) -> List<Queue> {
  var queues = List<Queue>(), stride = 1
  for stack in 0..stack_count {
    own = in_stack(lifts, stack)
    is_to_port = side_of(stack, stack_count) is :port
    shifts = own.map(lift => if is_to_port { -lift.gain() } else { lift.gain() })
    queues.push(Queue { lifts: own, shifts, stride })
    stride *= own.size + 1
  }

  queues
}

// Returns false if they can't all be made under the ceiling, or if the search has gone on too long.
fn Search.make_lifts(edit self, count: Size, ceiling: Tonnes) -> Bool {
  while @turns.size < count {
    if @next_stack(ceiling) is some(stack) {
      @make_lift(stack)
    } else if @turns.is_empty() or @dead_ends.size == @patience {
      return false
    } else {
      @dead_ends.add(@state)
      _ = @undo_lift()
    }
  }

  true
}

// The one whose lift goes least past the tolerance, and then the one with the most lifts to go,
// which leaves a choice of stacks for the end of the call.
fn Search.next_stack(self, ceiling: Tonnes) -> Size? {
  var best: Size? = none, least = ceiling, most_left = 0
  for stack, queue in @queues {
    shift = queue.shifts.get(queue.done) else continue
    reached = max((@to_starboard + shift).abs(), @tolerance)
    left = queue.shifts.size - queue.done
    is_better = reached < least or (reached == least and left > most_left)
    if reached >= ceiling or not is_better or @dead_ends.has(@state + queue.stride) { continue }
    (best, least, most_left) = (stack, reached, left)
  }

  best
}

fn Search.make_lift(edit self, stack: Size) {
  edit queue = @queues[stack]
  @to_starboard += queue.shifts[queue.done]
  @state += queue.stride
  queue.done += 1
  @turns.push(stack)
}

fn Search.undo_lift(edit self) -> Lift {
  stack = @turns.pop() else panic("a lift has been made")
  edit queue = @queues[stack]
  queue.done -= 1
  @state -= queue.stride
  @to_starboard -= queue.shifts[queue.done]
  queue.lifts[queue.done]
}
