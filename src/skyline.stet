// The dunes from the side: those around the snake, and the whole course at a glance.
import extra/tui { Frame, Style }
import ./course { Course }
import ./paint { Rgb, rgb, rising_block }
import ./palette { Colors, Scheme }

// How much height makes an eighth of a row on the horizon.
const height_per_eighth = 12

// A snake, to be pointed out at a column of the course.
pub data Marker { column: Int, glyph: Char }

// The columns of a course from `first` up to `end`, squeezed or stretched to fit a width.
pub data Span { first: Int, end: Int } where first < end

pub fn Span.x(self, column: Int, width: Size) -> Int {
  ((column - @first) * width).floor_div(@end - @first)
}

pub fn Span.column(self, x: Int, width: Size) -> Int {
  @first + (2 * x + 1) * (@end - @first) / (2 * width)
}

// The part of the scene that shows the horizon. `left` is the course's column at its left edge, and
// the ground at `focus` is kept at the same height as the snake climbs.
pub data Horizon { top: Int, rows: Size, left: Int, focus: Int }

const bush_outline: [Char; 7] = ['▆', '█', '▇', '▅', '▇', '█', '▄']

// One column of the horizon. `level` is how many eighths of a row it fills.
data Dune { level: Int, color: Rgb, topping: Topping }

// What stands on a dune.
type Topping = nothing | bush(outline: Char) | marker(glyph: Char)

pub fn Horizon.draw(self, edit frame: Frame, course: Course, markers: [Marker]) {
  scheme = Colors.scheme()
  for x in 0..frame.columns {
    dune = @dune_at(course, @left + x, markers, scheme)
    for up in 0..@rows {
      (glyph, style) = @cell(dune, up, @sky(x - frame.columns * 5 / 6, up), scheme.leaves)
      frame.put(x, @top + @rows - 1 - up, glyph, style)
    }
  }
}

// A lower sky has no room for a dune or a bush at its full height.
fn Horizon.is_tall(self) -> Bool { @rows >= 3 }

fn Horizon.dune_at(self, course: Course, column: Int, markers: [Marker], scheme: Scheme) -> Dune {
  ground = course.ground(column)
  has_bush = ground.surface is :shade
  topping: Topping = match markers.last_where(marker => marker.column == column) {
    some(marker) => :marker(marker.glyph)
    none if has_bush and @is_tall() => :bush(bush_outline[column.floor_mod(7)])
    none => :nothing
  }

  // With no room for its bush, the dune itself is green.
  color = if has_bush and not @is_tall() { scheme.leaves } else { scheme.dune(ground) }
  Dune { level: @level(course.height(column) - course.height(@focus)), color, topping }
}

// Returns what's drawn this many rows up from the bottom of a dune's column.
fn Horizon.cell(self, dune: Dune, up: Int, sky: Rgb, leaves: Rgb) -> (Text, Style) {
  first_clear_row = dune.level.ceil_div(8)
  block = rising_block(dune.level - up * 8)

  // A marker stays in view even if its dune doesn't.
  marker_row = first_clear_row.clamp(0, @rows - 1)
  match dune.topping {
    :marker(glyph) if up == marker_row => ("{glyph}", palette.panel.on(sky))
    :bush(outline) if up == first_clear_row => ("{outline}", leaves.on(sky))
    :nothing if up == first_clear_row => (" ", leaves.on(sky))

    // A bush grows straight out of the dune, with no sky beneath it.
    :bush(_) if up < first_clear_row => (block, dune.color.on(leaves))
    else => (block, dune.color.on(sky))
  }
}

// Returns how many eighths of a row are filled by ground that's this much higher than the focus.
fn Horizon.level(self, rise: Int) -> Int {
  if @is_tall() {
    return min(@rows * 3, 32) + rise.floor_div(height_per_eighth)
  }

  // In a low sky the dunes are flatter, and stop short of both its top and its bottom.
  flattened = @rows * 3 + (rise * @rows).floor_div(12 * height_per_eighth)
  max(min(flattened, @rows * 8 - 3), 1)
}

// The sky pales toward the ground, and glares around the sun.
fn Horizon.sky(self, columns_from_sun: Int, up: Int) -> Rgb {
  blue = rgb(190, 220, 240).toward(rgb(72, 146, 216), up * 100 / @rows)
  rows_from_sun = up - @rows * 4 / 5
  distance = (columns_from_sun.pow(2) + (2 * rows_from_sun).pow(2)).isqrt()
  blue.toward(rgb(255, 252, 226), if distance <= 3 { 100 } else { max(70 - 7 * distance, 0) })
}

// Draws the span across the whole width, with its highest crest at the top of the rows.
pub fn draw_overview(edit frame: Frame, top: Int, rows: Size, course: Course, span: Span) {
  scheme = Colors.scheme()
  columns = List.filled_by(frame.columns, x => span.column(x, frame.columns))
  heights = columns.map(column => course.height(column))
  lowest = heights.min() else return
  highest = heights.max() else return
  for x, column in columns {
    level = 1 + (heights[x] - lowest) * (rows * 8 - 1) / max(highest - lowest, 1)
    style = scheme.bare(course.ground(column)).on(palette.panel)
    for up in 0..rows {
      frame.put(x, top + rows - 1 - up, rising_block(level - up * 8), style)
    }
  }
}

// Draws the course on one row, with the snakes where they've got to.
pub fn draw_progress(edit frame: Frame, row: Int, course: Course, markers: [Marker]) {
  span = Span { first: -24, end: course.length() + 36 }
  draw_overview(edit frame, row, 1, course, span)
  for marker in markers {
    style = palette.white.on(palette.panel)
    frame.put(span.x(marker.column, frame.columns), row, "{marker.glyph}", style)
  }
}
