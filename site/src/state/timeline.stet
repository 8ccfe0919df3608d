// The point in the voyage that the board shows.
import ../rules/container { Container, PortIndex }
import ./document

pub type Stage = arrival | departure

// The page opens where the first trouble is.
var chosen_port: PortIndex = first_blocked_port()
pub var stage: Stage = if @chosen_port == 0 { :departure } else { :arrival }

// The route may have been shortened since the port was chosen.
pub live port: PortIndex = min(@chosen_port, document.plan.leg_count())
pub live port_name = document.ports[@port].name

// It's -1 before the first port, and one past the last leg after the last port.
pub live leg: Int = if @stage is :arrival { @port - 1 } else { @port }
pub live piles = document.plan.stacks.map(stack => stack.pile(@leg))

fn first_blocked_port() -> PortIndex {
  for call in 0..document.plan.leg_count() {
    if document.plan.rehandles_at(call) > 0 { return call }
  }

  0
}

pub fn show(call: PortIndex, shown: Stage) { (@chosen_port, @stage) = (call, shown) }

// The bay is empty as it comes to the first port and as it leaves the last, so those are skipped.
pub fn visit(call: PortIndex) {
  is_leaving =
    call == 0 or (@stage is :departure and @port > 0 and call < document.plan.leg_count())
  show(call, if is_leaving { :departure } else { :arrival })
}

// Stays at this port, on whichever side of the call has the container aboard.
pub fn show_aboard(container: Container) {
  is_arriving = container.to == @port or (@stage is :arrival and container.from < @port)
  show(@port, if is_arriving { :arrival } else { :departure })
}
