// The quay crane, which acts out the lift that's on show.
import ../rules/crane { Lift }
import ../state/timeline
import ./card { Card }

pub view Gantry() {
  <div class="gantry" aria-hidden="true">
    <div class="boom"></div>
    if timeline.lift is some(lift) {
      // A new key starts the animation again.
      <Trolley key={"{timeline.port}/{timeline.lifts_done}"} lift={lift}/>
    } else {
      <div class="trolley"><div class="cables"></div><div class="spreader"></div></div>
    }
  </div>
}

// The animations describe a lift off the ship, and a lift onto it runs them backward.
view Trolley(lift: Lift) {
  <div
    class="working"
    class.loading={not lift.kind.is_off}
    style.--stack={lift.stack}
    style.--tier={lift.tier}
  >
    if lift.kind.is_off {
      <div class="awaiting"><Card container={lift.container}/></div>
    }
    <div class="trolley">
      <div class="cables"></div>
      <div class="spreader"></div>
      <div class="hanging"><Card container={lift.container}/></div>
    </div>
  </div>
}
