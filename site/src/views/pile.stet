// One column of the board, whose cards can be dragged.
import extra/sortable
import ../rules/marks { Marks }
import ../state/document
import ../state/dragging
import ./card { Card }

pub view Pile(column: Size, label: Str) {
  <sortable.Column board={dragging.board} index={column} label={label} class="pile">
    view row(container) {
      <Card container={container} marks={document.marks.get(container.code) else Marks {}}/>
    }
  </sortable.Column>
}
