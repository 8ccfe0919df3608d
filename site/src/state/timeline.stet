// The point in the voyage that the board shows.
import ../rules/container { Container, PortIndex }
import ../rules/crane { Lift }
import ./document

// `working` counts the lifts that have been made, including the one on show.
pub type Stage = arrival | working(Size) | departure

var chosen_port: PortIndex = opening_port()
pub var stage: Stage = if @chosen_port == 0 { :departure } else { :arrival }
pub var is_playing = false
pub var is_fast = false

// The route may have been shortened since the port was chosen.
pub live port: PortIndex = min(@chosen_port, document.plan.leg_count())
pub live port_name = document.ports[@port].name
pub live lifts = document.sheets[@port].lifts

pub live lifts_done: Size = match @stage {
  :arrival => 0
  :working(count) => min(count, @lifts.size)
  :departure => @lifts.size
}

pub live lift: Lift? = if @stage is :working(_) { @lifts.get(@lifts_done - 1) } else { none }
pub live lift_time = if @is_fast { 500ms } else { 1500ms }

// It's -1 before the first port, and one past the last leg after the last port.
pub live leg: Int = if @stage is :arrival { @port - 1 } else { @port }
pub live piles = crane.piles_during(document.plan.stacks, @port, @lifts[..@lifts_done])
pub live set_aside = crane.set_aside(@lifts[..@lifts_done])

pub live is_at_start = @port == 0 and @stage is :arrival
pub live is_at_end = @port == document.plan.leg_count() and @stage is :departure

// The page opens where the ship is bound, or before the voyage, where the first trouble is.
fn opening_port() -> PortIndex {
  if document.plan.is_under_way() { return document.plan.voyage.closed_calls }
  for call in 0..document.plan.leg_count() {
    if document.plan.rehandles_at(call) > 0 { return call }
  }

  0
}

// Going anywhere by hand stops the voyage from playing.
pub fn show(call: PortIndex, shown: Stage) {
  (@chosen_port, @stage, @is_playing) = (call, shown, false)
}

// The bay is empty as it comes to the first port and as it leaves the last, so those are skipped.
pub fn visit(call: PortIndex) {
  keeps_leaving = @stage is :departure and @port > 0 and call < document.plan.leg_count()
  show(call, if call == 0 or keeps_leaving { :departure } else { :arrival })
}

pub fn show_first_open_call() {
  call = document.plan.voyage.closed_calls
  show(call, if call == 0 { :departure } else { :arrival })
}

// Stays at this port, on a side of the call that has the container aboard, and in the tier where it
// stands now. So one that the crane has yet to lift off is shown on arrival.
pub fn show_aboard(container: Container) {
  is_arriving = container.to == @port
    or (@stage is :arrival and container.from < @port)
    or @lifts[@lifts_done..].any(lift => lift.kind.is_off and lift.container == container)
  show(@port, if is_arriving { :arrival } else { :departure })
}

pub fn show_worst_lift(call: PortIndex) {
  if document.sheets[call].lift_to_warn_of() is some(at) { show(call, :working(at + 1)) }
}

pub fn step_forward() {
  pause()
  advance()
}

fn advance() {
  if @stage is not :departure {
    @stage = if @lifts_done < @lifts.size { :working(@lifts_done + 1) } else { :departure }
  } else if not @is_at_end {
    (@chosen_port, @stage) = (@port + 1, :arrival)
  }
}

pub fn step_back() {
  if @stage is :arrival {
    if not @is_at_start { show(@port - 1, :departure) }
    return
  }

  count = if @stage is :departure { @lifts_done } else { @lifts_done - 1 }
  show(@port, if count > 0 { :working(count) } else { :arrival })
}

pub fn pause() { @is_playing = false }

pub fn play_or_pause() {
  if @is_playing { return pause() }
  if @is_at_end { show(0, :arrival) }
  @is_playing = true
}

pub fn toggle_speed() { @is_fast = not @is_fast }

task play {
  run while @is_playing

  loop {
    advance()
    if @is_at_end { return pause() }
    await sleep(@lift_time)
  }
}
