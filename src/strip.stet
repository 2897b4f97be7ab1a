// A whole trail, shrunk to the width of the screen and drawn in Braille dots.
import extra/tui { Frame }
import ./palette { Colors }
import ./race { Race }
import ./skyline { Span }
import ./snake { segment_count }
import ./trail { Quality, worse }

// The bit for each dot of a Braille cell, by its row and column.
const dot_bits: [[u8; 2]; 4] = [[0x01, 0x08], [0x02, 0x10], [0x04, 0x20], [0x40, 0x80]]

const blank_braille: u32 = 0x2800

// How many columns of the far shade are shown, even if no trail reaches into it.
const far_shade_shown = 16

data Cell { dots: u8 = 0, quality: Quality = :clean }

// Returns a span that holds every mark of these races, and their courses from shade to shade.
pub fn span_of(races: [Race]) -> Span {
  claim every shown in races {
    every spot, _ in shown.trail.marks { result.first <= spot.column < result.end }
  }

  var span = Span { first: -1, end: 1 }
  for shown in races { span = widened(span, shown) }
  span
}

fn widened(span: Span, shown: Race) -> Span {
  claim result.first <= span.first and result.end >= span.end
  claim every spot, _ in shown.trail.marks { result.first <= spot.column < result.end }

  var first = span.first, end = max(span.end, shown.course.length() + far_shade_shown)
  for spot, _ in shown.trail.marks {
    first = min(first, spot.column)
    end = max(end, spot.column + 1)
  }

  Span { first, end }
}

pub fn draw(edit frame: Frame, top: Int, rows: Size, shown: Race, span: Span) {
  // A mark outside the span would have no cell of its own.
  proved require every spot, _ in shown.trail.marks { span.first <= spot.column < span.end }

  width = frame.columns
  if width == 0 or rows == 0 { return }
  var cells = List.filled(width * rows, Cell {})
  for spot, mark in shown.trail.marks {
    x = span.x(spot.column, width * 2)
    y = spot.lane * rows * 4 / segment_count
    edit cell = cells[y / 4 * width + x / 2]
    cell.dots |= dot_bits[y % 4][x % 2]
    cell.quality = worse(cell.quality, mark.quality)
  }

  scheme = Colors.scheme()
  for at, cell in cells {
    glyph = Char.of(blank_braille + cell.dots) else panic("every Braille pattern is a character")
    ground = shown.course.ground(span.column(at % width, width))
    style = scheme.dot(cell.quality).on(scheme.pale(ground))
    frame.put(at % width, top + at / width, "{glyph}", style)
  }
}
