// Makes up for how extra/sortable holds a row.
import extra/sortable

// Keeps an unmoved row's gap at the row. The board counts a gap's place from the top of its list,
// so the gap would slip when other rows come or go above it.
pub helper steady_hold<T: Owned + Copy>(board: sortable.board<T, Text>) {
  // The row that's held. Unlike the board's own, it doesn't change while the gap is being mended.
  pub var id: Text? = none

  task keep_the_gap_at_the_row {
    loop {
      before = board.planned
      @id = before?.id
      await until board.planned != before

      // A drag's gap follows the pointer instead.
      if board.planned is some(now) and has_slipped(before, now) and not board.is_pressed {
        await lift_again(copy now.id)
      }
    }
  }

  // The board has no call that puts a row back, but a click outside its lists does that.
  fn lift_again(row: Text) {
    Window.click_match("body", 0)
    await until board.planned is none
    await next_draw()
    board.lift_by_handle(row)
  }
}

fn has_slipped(before: sortable.Move<Text>?, now: sortable.Move<Text>) -> Bool {
  before is some(was) and was.id == now.id and was.from == was.to and now.from != was.from
}
