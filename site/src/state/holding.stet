// Makes up for four things that extra/sortable does. Each workaround quotes those that it rests on,
// and is tried by holding.tests or route_form.tests.
//
// - "From the top": a list counts its places downward, and a stack fills upward. So dragging.stet
//   lists each stack in reverse, and `steady_hold` mends the gap, by way of an outside click.
// - "An outside click": a click outside the lists puts a held row back, and there's no call that
//   does. `steady_hold` and pile.css make use of that, and `click_watch` gets ahead of it.
// - "A bare click": a click in a list that's on no row sends the held row to the end, which is a
//   stack's bottom. pile.css stretches the cards' rows to take such clicks.
// - "By the window": a held row is placed by the window. pile.css positions every other row, for
//   the sake of its handle and of bare clicks, and has to leave that one alone.
import browser
import extra/sortable

// "From the top": an unmoved row's gap would slip off it when other rows come or go above it. This
// puts the row back and lifts it again.
pub helper steady_hold<T: Owned + Copy>(board: sortable.board<T, Text>) {
  // The row that's held. Unlike the board's own, it doesn't change while the gap is being mended.
  pub var id: Text? = none

  task keep_the_gap_at_the_row {
    loop {
      before = board.planned
      @id = before?.id
      await until board.planned != before

      // A drag's gap follows the pointer instead.
      if board.planned is some(now) and has_slipped(before, now) and not board.is_pressed {
        await lift_again(copy now.id)
      }
    }
  }

  // "An outside click" puts it back, and the body is outside every list.
  fn lift_again(row: Text) {
    Window.click_match("body", 0)
    await until board.planned is none
    await next_draw()
    board.lift_by_handle(row)
  }
}

fn has_slipped(before: sortable.Move<Text>?, now: sortable.Move<Text>) -> Bool {
  before is some(was) and was.id == now.id and was.from == was.to and now.from != was.from
}

// "An outside click" puts a held row back before the button that was clicked hears of it. This
// listens ahead of the board, so that the button can still take the row where it was shown.
pub helper click_watch<T: Owned + Copy>(board: sortable.board<T, Int>) {
  // The move that was on show at the latest click.
  pub var held: sortable.Move<Int>? = none

  task note_the_held_row { window.on_click(_ => @held = board.planned, capture: true) }
}
