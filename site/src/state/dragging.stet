// Joins the stacks and the quay into one board, and turns its drops into changes of the plan.
import extra/sortable
import widgets/toasts
import ../rules/container { Container, PortIndex }
import ../rules/placing { Slot, place, send_to_quay }
import ../rules/plan { Plan, Shipped }
import ../rules/stack { Breach }
import ../wording
import ./document
import ./holding
import ./timeline

pub type Outcome = allowed(Plan) | refused(Text)

// The keys can step the voyage on while a card is held, to a point where it has no slot to go in.
type Mistimed = partway | not_aboard

// What's loaded at this port, and also what should be aboard by now, so that a card which is put on
// the quay stays in sight. The furthest bound come first, since they're the ones to stow first.
pub live quay = document.plan.quay
  .filter(it => it.from == timeline.port or it.is_aboard(timeline.leg))
  .sorted_by(it => (-it.to, -it.weight.units))

// A column lists its stack "from the top" (holding.stet), and the quay comes after the last stack.
pub live quay_column = document.plan.stacks.size
live columns = timeline.piles.map(pile => pile.reversed()) + [@quay]

pub live board = sortable.board(@columns, code_of, code_of, on.move: drop(value))
live hold = holding.steady_hold(@board)

// What would happen if the card that's held were dropped now. A shipped one is refused at once.
pub live preview: Outcome? = if @board.planned is some(move)
    and (move.from != move.to or document.plan.is_shipped(container_of(move.id))) {
  outcome(move)
} else {
  none
}

fn code_of(container: Container) -> Text { container.code }

fn container_of(code: Str) -> Container {
  document.plan.container(code) else panic("every card is in the plan")
}

fn outcome(move: sortable.Move<Text>) -> Outcome {
  stack = move.to.list
  :allowed(dropped(move) catch error {
    return :refused(match error {
      Mistimed(:partway) => "The crane is partway through this call."
      Mistimed(:not_aboard) => "{move.id} isn't aboard at this point."
      Breach(found) =>
        wording.breach(document.ports, stack, document.plan.stacks[stack].rating, found)
      Shipped(found) => wording.shipped(document.ports, found.container)
    })
  })
}

// The plan with this move made.
fn dropped(move: sortable.Move<Text>) -> Plan {
  stack = move.to.list
  if stack == @quay_column { return send_to_quay(document.plan, move.id) }
  if timeline.stage is :working(_) { fail Mistimed.partway }
  if not container_of(move.id).is_aboard(timeline.leg) { fail Mistimed.not_aboard }

  others = timeline.piles[stack].count(it => it.code != move.id)
  slot = Slot { leg: PortIndex(timeline.leg), stack, tier: others - move.to.index }
  place(document.plan, move.id, slot)
}

fn drop(move: sortable.Move<Text>) {
  match outcome(move) {
    :allowed(next) => document.change(next)
    :refused(reason) => toasts.show("Not moved. {reason}", kind: :error)
  }
}

// A card can only be placed in a bay that it's aboard, so picking one up brings up such a bay.
task show_the_held_card {
  restart on @hold.id

  if @hold.id is some(code) { timeline.show_aboard(container_of(code)) }
}
