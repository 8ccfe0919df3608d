// One column of the board, whose cards can be dragged.
import extra/sortable
import ../state/dragging
import ../state/timeline
import ./card { Card }

pub view Pile(column: Size, label: Str) {
  <sortable.Column
    board={dragging.board}
    index={column}
    label={label}
    class="pile"
    class.stacked={column != dragging.quay_column}
  >
    view row(container) {
      <div class.landing={timeline.lift?.container == container}>
        <Card container={container}/>
      </div>
    }
  </sortable.Column>
}
