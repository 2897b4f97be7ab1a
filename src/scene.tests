import extra/tui { Color }
import ./course { Course, Surface, sand, scorching, shade }
import ./frames { cells }

// Returns the surface that a person would take a color for.
fn surface_of(color: Color) -> Surface? {
  :rgb(red, green, blue) = color else return none
  if blue > red { :shade } else if green < 150 { :scorching } else { :sand }
}

// Returns the first frame of a race, and where the head is in it. The head is on column -26.
fn first_frame(take course: Course) -> (Frame, Int) {
  var frame = Frame.new((120, field.rows + 1))
  draw(edit frame, 0, frame.rows, Race.new(course), [])
  left_horn = cells(frame)[0].find_where(cell => cell.glyph != ' ') else panic("there's no head")
  (frame, left_horn + 2)
}

test "shade, sand and rusty sand are drawn where the snake will meet them" {
  (frame, head_x) = first_frame(Course.new([sand(5), scorching(7), shade(3), sand(1)]))
  start = head_x + 26
  var expected = List<Surface?>()
  for (surface, columns) in [
    (Surface.shade, 2),
    (:sand, 5),
    (:scorching, 7),
    (:shade, 3),
    (:sand, 1),
    (:shade, 2),
  ] {
    expected.grow_by(columns, surface)
  }

  row = cells(frame)[each(0..field.rows)]
  expect row[start - 2..start + 18].map(cell => surface_of(cell.background)) == expected
}

test "the band names each slope's key directly beneath it" {
  (frame, head_x) = first_frame(Course.new([sand(6, 5), sand(6, -9), sand(6, 4), sand(6, 8)]))
  start = head_x + 26
  band = cells(frame)[field.rows][start - 6..start + 25].map(cell => "{cell.glyph}").join("")
  expect band == `j     k  /  l  \  j  /  k  /  j`
}
