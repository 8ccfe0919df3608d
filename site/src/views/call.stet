// The route, and the bay at the port that's chosen on it.
import widgets/tabs
import ../state/document
import ../state/timeline
import ../wording
import ./bay { Bay }
import ./player { LiftStrip, Player }
import ./route { Route }
import ./verdict { DropVerdict }

pub view Call() {
  <section class="panel call">
    <Route/>
    <tabs.Panel id="calls" class="at-port">
      <header>
        <hgroup><h2>{title()}</h2><p>{caption()}</p></hgroup>
        <LiftStrip/>
        <Player/>
      </header>
      <div class="berth"><Bay/><DropVerdict/></div>
    </tabs.Panel>
  </section>
}

fn title() -> Text {
  match timeline.stage {
    :arrival => "Arriving at {timeline.port_name}"
    :working(_) => "{timeline.port_name}, lift {timeline.lifts_done} of {timeline.lifts.size}"
    :departure if timeline.is_at_end => "The voyage is over"
    :departure => "Leaving {timeline.port_name}"
  }
}

fn caption() -> Text {
  if timeline.lift is some(lift) { return wording.lift(lift) }
  if timeline.stage is not :departure { return wording.workload(timeline.lifts) }

  plan = document.plan
  if document.ports.get(timeline.port + 1) is some(next) {
    "{timeline.piles.sum(pile => pile.size)} aboard, bound for {next.name}"
  } else {
    delivered = plan.stacks.sum(stack => stack.order.size)
    "{delivered} delivered, with {wording.extra_lifts(plan.rehandles()).lower_ascii()}"
  }
}
