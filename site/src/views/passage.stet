// How far the ship has got, and the buttons that close and reopen calls.
import icons { Icon }
import widgets/toasts
import ../rules/sailing
import ../state/document
import ../wording

pub view Passage() {
  next = document.plan.voyage.closed_calls
  behind = document.ports[..next].last()

  <section class="panel passage" aria-label="How far the ship has got" tabindex="-1">
    if next < document.plan.leg_count() {
      <button class="small" on.click={close_call()}>
        <Icon name={icons.lock}/>"Sailed from {document.ports[next].name}"
      </button>
    }
    if behind is some(port) {
      <button class="small ghost" on.click={document.change(sailing.reopened(document.plan))}>
        <Icon name={icons.lock_open}/>"Reopen {port.name}"
      </button>
    }
  </section>
}

fn close_call() {
  document.change(sailing.sailed(document.plan) catch flaw {
    return toasts.show(wording.cannot_sail(document.plan, flaw), kind: :error, duration: 15s)
  })
}
