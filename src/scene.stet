// The desert around a snake: the horizon, the sand from above, and the keys that its slopes need.
import extra/tui { Frame }
import ./field
import ./gauges
import ./race { Race }
import ./skyline { Horizon, Marker }
import ./snake { Snake }

// The sky takes whatever rows the sand and its key hints leave.
pub fn sky_rows(top: Size, end: Int) -> Size { max(end - top - 1 - field.rows, 0) }

// Fills the rows from `top` up to `end`. If there are too few, the snake's tail is cut off and not
// its head.
pub fn draw(
  edit frame: Frame,
  top: Size,
  end: Int,
  shown: Race,
  markers: [Marker],
  ghost: Snake? = none,
) {
  if end <= top { return }
  var desert = Frame.new((frame.columns, end - top))
  field_top = sky_rows(top, end)
  left = field.left_edge(shown.snake, frame.columns)
  horizon = Horizon { top: 0, rows: field_top, left, focus: shown.snake.middle_column() }
  horizon.draw(edit desert, shown.course, markers)
  field.draw(edit desert, field_top, shown, ghost)
  gauges.draw_hints(edit desert, desert.rows - 1, shown.course, left)
  frame.put_frame(0, top, desert)
}
