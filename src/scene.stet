// The desert around a snake: the horizon, the sand from above, and the keys that its slopes need.
import extra/tui { Frame }
import ./field
import ./gauges
import ./race { Race }
import ./skyline { Horizon, Marker }

// Fills the rows from `top` up to `end`. The sky takes whatever rows are spare.
pub fn draw(edit frame: Frame, top: Int, end: Int, shown: Race, markers: [Marker]) {
  field_top = end - 1 - field.rows
  left = field.left_edge(shown.snake, frame.columns)
  horizon = Horizon { top, rows: max(field_top - top, 0), left, focus: shown.snake.middle_column() }
  horizon.draw(edit frame, shown.course, markers)
  field.draw(edit frame, field_top, shown)
  gauges.draw_hints(edit frame, end - 1, shown.course, left)
}
