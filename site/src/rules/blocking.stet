// Which containers are in the way at a port, and what the crane has to do to one stack there.
import ./container { Container, PortIndex, max_ports }
import ./stack { aboard }

// A container blocks at a port if it's sailing on, and one below it is discharged or loaded there.
// It makes no difference how many such containers it covers.
pub spec fn is_blocking(order: [Container], at: Int, port: Int) -> Bool {
  0 <= at < order.size
    and order[at].from < port < order[at].to
    and any below in 0..at { order[below].from == port or order[below].to == port }
}

// It's due off at this port, or due on, and has a blocker above it.
pub spec fn is_buried(order: [Container], at: Int, port: Int) -> Bool {
  0 <= at < order.size
    and (order[at].from == port or order[at].to == port)
    and any above in at + 1..order.size { is_blocking(order, above, port) }
}

pub spec fn blocker_count(order: [Container], port: Int) -> Int {
  range_list(0, order.size).count(at => is_blocking(order, at, port))
}

// One stack's share of a call. Each list goes from the bottom up.
pub data Work { untouched: List<Container>, off: List<Container>, on: List<Container> }

// The crane digs down to this position in the order, and no further.
fn lowest_worked(order: [Container], port: PortIndex) -> Size {
  order.find_where(container => container.is_worked_at(port)) else order.size
}

pub fn work_at(order: [Container], port: PortIndex) -> Work {
  claim result.untouched + result.off == aboard(order, port - 1)
  claim result.untouched + result.on == aboard(order, port)
  claim result.off.filter(container => container.passes(port)) == blockers(order, port)
  claim result.on.filter(container => container.passes(port)) == blockers(order, port)
  claim result.off.all(container => container.is_aboard(port - 1))
  claim result.on.all(container => container.is_aboard(port))

  depth = lowest_worked(order, port)

  // Below that depth, the stack is the same on arrival and on departure.
  proof filter_same(order[..depth], it => it.is_aboard(port - 1), it => it.is_aboard(port))

  Work {
    untouched: aboard(order[..depth], port),
    off: aboard(order[depth..], port - 1),
    on: aboard(order[depth..], port),
  }
}

pub fn blockers(order: [Container], port: PortIndex) -> List<Container> {
  claim result
    == range_list(0, order.size).filter(at => is_blocking(order, at, port)).map(at => order[at])
  claim result.size == blocker_count(order, port)

  order[lowest_worked(order, port)..].filter(container => container.passes(port))
}

// Over the whole voyage. The search for swaps calls this a great deal, so it builds no lists.
pub fn count_rehandles(order: [Container]) -> Int {
  claim result == range_list(0, max_ports).sum(port => blocker_count(order, port))

  var total = 0
  for port in 0..max_ports {
    invariant total == range_list(0, port).sum(earlier => blocker_count(order, earlier))

    prove blockers(order, port).size == blocker_count(order, port)
    total += order[lowest_worked(order, port)..].count(container => container.passes(port))
  }

  total
}
