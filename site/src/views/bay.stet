// The bay as it's seen from astern, with the port side on the left.
import icons { Icon }
import ../rules/stack { Rating }
import ../state/document
import ../state/timeline
import ./gantry { Gantry }
import ./hull { Hull }
import ./pile { Pile }
import ./quay { Quay }

pub view Bay() {
  live tiers = document.plan.stacks.map(stack => stack.rating.tiers).max() else 1

  <div class="harbor">
    <div class="scene" style.--tiers={@tiers} style.--lift-time="{timeline.lift_time.ms()}ms">
      <div class="ship">
        <div class="stacks">
          for at, stack in document.plan.stacks key at {
            <div class="column" id="stack-{at + 1}">
              <Slots rating={stack.rating}/>
              <Pile column={at} label="Stack {at + 1}"/>
            </div>
          }
        </div>
        <Hull/>
        <Gantry/>
      </div>
      <Quay/>
    </div>
  </div>
}

view Slots(rating: Rating) {
  <div class="slots" aria-hidden="true">
    for tier in reverse 0..rating.tiers {
      <div class="slot" class.powered={tier < rating.sockets}>
        if tier < rating.sockets { <span class="socket"><Icon name={icons.zap}/></span> }
        "Tier {tier + 1}"
      </div>
    }
  </div>
}
