// The quay, where containers wait until they're given a place.
import ../state/document
import ../state/dragging
import ../state/timeline
import ./pile { Pile }

pub view Quay() {
  elsewhere = document.plan.quay.size - dragging.quay.size

  <div class="quay" id="quay">
    <div class="yard">
      if dragging.quay.is_empty() {
        <p class="vacant">"Drop a container here to take it off the plan."</p>
      }
      <Pile column={dragging.quay_column} label="Quay"/>
    </div>
    <div class="wall">
      <b>"{document.port_code(timeline.port)} quay"</b>
      <span>
        if dragging.quay.is_empty() { "Nothing to stow" } else { "{dragging.quay.size} to stow" }
      </span>
      if elsewhere > 0 { <span>"{elsewhere} at other ports"</span> }
      if not timeline.set_aside.is_empty() {
        <b>"To go back aboard"</b>
        <ul class="set-aside">
          for container in timeline.set_aside { <li class="hazard">{container.code}</li> }
        </ul>
      }
    </div>
  </div>
}
