// The dunes from the side: those around the snake, and the whole course at a glance.
import extra/tui { Frame }
import ./course { Course }
import ./paint { Rgb, rgb, rising_block }
import ./palette

// How much height makes an eighth of a row on the horizon.
const height_per_eighth = 12

// A snake, to be pointed out at a column of the course.
pub data Marker { column: Int, glyph: Char }

// The columns of a course from `first` up to `end`, squeezed or stretched to fit a width.
pub data Span { first: Int, end: Int } where first < end

pub fn Span.x(self, column: Int, width: Size) -> Int {
  ((column - @first) * width).floor_div(@end - @first)
}

pub fn Span.column(self, x: Int, width: Size) -> Int {
  @first + (2 * x + 1) * (@end - @first) / (2 * width)
}

// The part of the scene that shows the horizon. `left` is the course's column at its left edge, and
// the ground at `focus` is kept at the same height as the snake climbs.
pub data Horizon { top: Int, rows: Size, left: Int, focus: Int }

pub fn Horizon.draw(self, edit frame: Frame, ground: Course, markers: [Marker]) {
  for x in 0..frame.columns {
    column = @left + x
    place = ground.ground(column)
    level = @rows * 3 + (ground.height(column) - ground.height(@focus)).floor_div(height_per_eighth)
    marker = markers.last_where(marker => marker.column == column)
    for up in 0..@rows {
      sky = rgb(200, 226, 236).toward(rgb(72, 146, 216), up * 100 / @rows)
      dune = palette.ground(place).toward(palette.black, 18)
      (glyph, color): (Text, Rgb) = if up != level.ceil_div(8) {
        (rising_block(level - up * 8), dune)
      } else if marker is some(found) {
        ("{found.glyph}", palette.panel)
      } else if place.surface is :shade {
        (["▆", "█", "▇", "▅", "▇", "█", "▄"][column.floor_mod(7)], rgb(58, 112, 70))
      } else {
        (" ", dune)
      }

      // A bush grows straight out of the dune, with no sky beneath it.
      is_under_bush = place.surface is :shade and marker is none and up < level.ceil_div(8)
      backdrop = if is_under_bush { rgb(58, 112, 70) } else { sky }
      frame.put(x, @top + @rows - 1 - up, glyph, color.on(backdrop))
    }
  }
}

// Draws the span across the whole width, with its highest crest at the top of the rows.
pub fn draw_overview(edit frame: Frame, top: Int, rows: Size, ground: Course, span: Span) {
  columns = List.filled_by(frame.columns, x => span.column(x, frame.columns))
  heights = columns.map(column => ground.height(column))
  lowest = heights.min() else return
  highest = heights.max() else return
  for x, column in columns {
    level = 1 + (heights[x] - lowest) * (rows * 8 - 1) / max(highest - lowest, 1)
    style = palette.ground(ground.ground(column)).on(palette.panel)
    for up in 0..rows {
      frame.put(x, top + rows - 1 - up, rising_block(level - up * 8), style)
    }
  }
}

// Draws the course on one row, with the snakes where they've got to.
pub fn draw_progress(edit frame: Frame, row: Int, ground: Course, markers: [Marker]) {
  span = Span { first: -24, end: ground.length() + 36 }
  draw_overview(edit frame, row, 1, ground, span)
  for marker in markers {
    style = palette.white.on(palette.panel)
    frame.put(span.x(marker.column, frame.columns), row, "{marker.glyph}", style)
  }
}
