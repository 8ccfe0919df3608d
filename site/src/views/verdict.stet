// Says what a drop would do, while the card is still held.
import icons { Icon }
import ../state/document
import ../state/dragging
import ../wording

pub view DropVerdict() {
  <div class="drop-verdict" role="status">
    match dragging.preview {
      some(:refused(reason)) => <p class="refused"><Icon name={icons.ban}/>{reason}</p>
      some(:allowed(next)) if next.quay.size > document.plan.quay.size => {
        <p>{wording.put_ashore(document.plan, next)}</p>
      }
      some(:allowed(next)) => {
        added = next.rehandles() - document.plan.rehandles()
        <p class.better={added < 0} class.worse={added > 0}>
          {wording.effect(document.plan, next)}
        </p>
      }
      none => if dragging.board.planned is some(move) {
        <p>"Choose a place for {move.id}. Escape puts it down."</p>
      }
    }
  </div>
}
