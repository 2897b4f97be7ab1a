import ./course { Course, sand }
import ./crossings { Crossing }
import ./rival

// Returns whether the dot at x and y is raised.
fn has_dot(lines: [Text], x: Int, y: Int) -> Bool {
  pattern = Int(lines[y / 4].char_list()[x / 2]) - 0x2800
  bit = if y % 4 == 3 { 6 + x % 2 } else { y % 4 + 3 * (x % 2) }
  (pattern >> bit) % 2 == 1
}

fn drawn(shown: Race, width: Size, rows: Size) -> List<Text> {
  var frame = Frame.new((width, rows))
  draw(edit frame, 0, rows, shown, span_of([shown]))
  frame.text().lines().map(line => "{line}")
}

test "at full size, there's a dot for each mark and no other" {
  shown = rival.Run.new(Course.new([sand(60)])).race
  span = span_of([shown])
  columns = span.end - span.first
  lines = drawn(shown, columns, 6)
  for lane in 0..24 {
    for x in 0..columns {
      expect has_dot(lines, 2 * x, lane)
        == shown.trail.marks.has(trail.Spot { lane, column: span.first + x })
    }
  }
}

test "a shrunken trail reaches from edge to edge, and leaves out no mark" {
  shown = rival.Run.new(each(Crossing.all).course()).race
  span = span_of([shown])
  width = each(1, 33, 80)
  lines = drawn(shown, width, 3)
  for spot, _ in shown.trail.marks {
    expect has_dot(
      lines,
      (spot.column - span.first) * width * 2 / (span.end - span.first),
      spot.lane / 2,
    )
  }
}

test "the span reaches the far shade even if the trail doesn't" {
  expect span_of([Race.new(Course.new([sand(60)]))]) == Span { first: -1, end: 76 }
}
