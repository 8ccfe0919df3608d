// The swaps and moves that would help most.
import icons { Icon }
import ../rules/advice { Suggestion }
import ../rules/container { Container }
import ../rules/summary { is_ideal }
import ../state/adviser
import ../state/document
import ../wording

pub view Suggestions() {
  // A row that's removed never hears the pointer or the focus leave it.
  task forget_pointer {
    restart on document.plan

    adviser.point_at(none)
  }

  <section class="panel suggestions" tabindex="-1">
    <h2>"Suggested swaps"</h2>
    match adviser.suggestions {
      none => <p class="muted">"Looking for swaps…"</p>
      some([]) => <p class="muted">{wording.no_suggestions(document.plan)}</p>
      some(found) => {
        <ul>
          for at, suggestion in found key at { <Offer position={at} suggestion={suggestion}/> }
        </ul>
      }
    }
    if not is_ideal(document.plan) {
      <button class="improve" disabled={adviser.improve.running} on.click={adviser.improve()}>
        <Icon name={icons.sparkles}/>
        if adviser.improve.running { "Searching…" } else { "Search for a better plan" }
      </button>
    }
  </section>
}

view Offer(position: Size, suggestion: Suggestion) {
  <li
    on.pointerenter={adviser.point_at(position)}
    on.pointerleave={adviser.point_at(none)}
    on.focusin={adviser.point_at(position)}
    on.focusout={adviser.point_at(none)}
  >
    <div class="change">
      match suggestion.change {
        :swap(a, b) => {
          <Chip container={document.plan.at(a)}/>
          <span role="img" aria-label="swaps with"><Icon name={icons.arrow_left_right}/></span>
          <Chip container={document.plan.at(b)}/>
        }
        :move(from, to) => {
          <Chip container={document.plan.at(from)}/>
          <span>{wording.destination(document.plan, from, to)}</span>
        }
      }
    </div>
    <span class="gain">{wording.gain(suggestion)}</span>
    <button
      class="small"
      aria-label="Apply suggestion {position + 1}"
      on.click={adviser.apply(suggestion)}
    >
      "Apply"
    </button>
  </li>
}

view Chip(container: Container) {
  <b class="painted port-{container.to}">{container.code}</b>
}
