// Which of the page's screens is open.
import ./timeline

pub table Screen | label: Str {
  board          | "Bay plan"
  cargo          | "Cargo"
  sheets         | "Crane sheets"
}

pub var current = Screen.board

pub fn open(chosen: Screen) {
  timeline.pause()
  @current = chosen
}
