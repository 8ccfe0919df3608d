// The ports in the order of their calls, each with what needs attention there.
import icons { Icon }
import widgets/tabs
import ../rules/balance { balance_on }
import ../rules/container { PortIndex }
import ../state/document
import ../state/timeline
import ../wording

pub view Route() {
  live calls = List.filled_by(document.ports.size, port => PortIndex(port))

  <div class="route">
    <tabs.Tabs
      id="calls"
      aria-label="Ports"
      items={@calls}
      selected={timeline.port}
      on.select={timeline.visit(value)}
    >
      view label(port) { <Stop port={port}/> }
    </tabs.Tabs>
  </div>
}

view Stop(port: PortIndex) {
  details = document.ports.get(port) else return
  rehandles = document.plan.rehandles_at(port)
  waiting = document.plan.waiting_at(port).size

  <span class="stop" id="port-{port + 1}">
    <span class="buoy port-{port}">
      if port == timeline.port { <Icon name={icons.ship}/> }
      {details.code}
    </span>
    <span class="name">{details.name}</span>
    <span class="notes">
      if document.plan.is_closed(port) {
        <span class="sailed"><Icon name={icons.lock}/>"Sailed"</span>
      }
      <span class="rehandles" class.hazard={rehandles > 0}>{wording.extra_lifts(rehandles)}</span>
      if not balance_on(document.plan, port).is_within_tolerance() {
        <span
          class="lopsided"
          role="img"
          aria-label="Sails out of balance"
          data-tip="Sails out of balance"
        >
          <Icon name={icons.scale}/>
        </span>
      }
      if waiting > 0 { <span class="waiting">"{waiting} to stow"</span> }
    </span>
  </span>
}
