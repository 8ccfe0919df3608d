// The route, and the bay at the port that's chosen on it.
import widgets/tabs
import ../state/timeline
import ./bay { Bay }
import ./route { Route }
import ./verdict { DropVerdict }

pub view Call() {
  <section class="panel call">
    <Route/>
    <tabs.Panel id="calls" class="at-port">
      <header>
        <h2>{title()}</h2>
        <div class="segmented" role="group" aria-label="Stage of the call">
          <button
            aria-pressed={timeline.stage is :arrival}
            on.click={timeline.show(timeline.port, :arrival)}
          >
            "Arrival"
          </button>
          <button
            aria-pressed={timeline.stage is :departure}
            on.click={timeline.show(timeline.port, :departure)}
          >
            "Departure"
          </button>
        </div>
      </header>
      <div class="berth"><Bay/><DropVerdict/></div>
    </tabs.Panel>
  </section>
}

fn title() -> Text {
  match timeline.stage {
    :arrival => "Arriving at {timeline.port_name}"
    :departure => "Leaving {timeline.port_name}"
  }
}
