// Joins the stacks and the quay into one board, and turns its drops into changes of the plan.
import extra/sortable
import widgets/toasts
import ../rules/container { Container, PortIndex }
import ../rules/placing { Slot, place, send_to_quay }
import ../rules/plan { Plan, Shipped }
import ../rules/stack { Breach }
import ../wording
import ./document
import ./timeline

pub type Outcome = allowed(Plan) | refused(Text)

// The keys can step the voyage on while a card is held, to a point where it has no slot to go in.
type Mistimed = partway | not_aboard

// What's loaded at this port, and also what should be aboard by now, so that a card which is put on
// the quay stays in sight. The furthest bound come first, since they're the ones to stow first.
pub live quay = document.plan.quay
  .filter(it => it.from == timeline.port or it.is_aboard(timeline.leg))
  .sorted_by(it => (-it.to, -it.weight.units))

// A column lists its stack from the top down, and the quay comes after the last stack.
pub live quay_column = document.plan.stacks.size
live columns = timeline.piles.map(pile => pile.reversed()) + [@quay]

pub live board = sortable.board(@columns, code_of, code_of, on.move: drop(value))

// What would happen if the card that's held were dropped now. A shipped one is refused at once.
pub live preview: Outcome? = if @board.planned is some(move)
    and (move.from != move.to or document.plan.is_shipped(held_in(move))) {
  outcome(move)
} else {
  none
}

fn code_of(container: Container) -> Text { container.code }

fn held_in(move: sortable.Move<Text>) -> Container {
  document.plan.container(move.id) else panic("every card is in the plan")
}

fn outcome(move: sortable.Move<Text>) -> Outcome {
  stack = move.to.list
  :allowed(dropped(move) catch error {
    return :refused(match error {
      Mistimed(:partway) => "The crane is partway through this call."
      Mistimed(:not_aboard) => "{move.id} isn't aboard at this point."
      Breach(found) =>
        wording.breach(document.ports, stack, document.plan.stacks[stack].rating, found)
      Shipped(found) => wording.shipped(document.ports, found.container)
    })
  })
}

// The plan with this move made.
fn dropped(move: sortable.Move<Text>) -> Plan {
  stack = move.to.list
  if stack == @quay_column { return send_to_quay(document.plan, move.id) }
  if timeline.stage is :working(_) { fail Mistimed.partway }
  if not held_in(move).is_aboard(timeline.leg) { fail Mistimed.not_aboard }

  others = timeline.piles[stack].count(it => it.code != move.id)
  slot = Slot { leg: PortIndex(timeline.leg), stack, tier: others - move.to.index }
  place(document.plan, move.id, slot)
}

fn drop(move: sortable.Move<Text>) {
  match outcome(move) {
    :allowed(next) => document.change(next)
    :refused(reason) => toasts.show("Not moved. {reason}", kind: :error)
  }
}

var last_planned: sortable.Move<Text>? = none

task follow_the_held_card {
  restart on @board.planned

  if lift_again.running { return }
  previous = replace(edit @last_planned, @board.planned)
  move = @board.planned else return
  if previous is some(before) and before.id == move.id {
    // The board counts a gap's place from the top of its column, so the gap slips off an unmoved
    // card when others come or go above it. A drag's gap follows the pointer instead.
    has_slipped = before.from == before.to and move.from != before.from
    if has_slipped and not @board.is_pressed { lift_again(move.id) }
  } else {
    // A card can only be placed in a bay that it's aboard, so lifting one brings up such a bay.
    timeline.show_aboard(held_in(move))
  }
}

// The board has no call that puts a card back, but a click outside its columns does that.
action lift_again(code: Text) {
  skip if running

  Window.click_match(".harbor", 0)
  await until @board.planned is none
  await next_draw()
  @board.lift_by_handle(code)
}
