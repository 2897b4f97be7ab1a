import ./course { Course, sand }
import ./crossings { Crossing }
import ./frames { Hue, cells, hue }
import ./rival

// Returns whether the dot at x and y is raised.
fn has_dot(lines: [Text], x: Int, y: Int) -> Bool {
  pattern = Int(lines[y / 4].char_list()[x / 2]) - 0x2800
  bit = if y % 4 == 3 { 6 + x % 2 } else { y % 4 + 3 * (x % 2) }
  (pattern >> bit) % 2 == 1
}

fn drawn(shown: Race, width: Size, rows: Size) -> List<Text> {
  var frame = Frame.new((width, rows))
  draw(edit frame, 0, rows, shown, span_of([shown]))
  frame.text().lines().map(line => "{line}")
}

test "at full size, there's a dot for each mark and no other" {
  shown = rival.Run.new(Course.new([sand(60)])).race
  span = span_of([shown])
  columns = span.end - span.first
  lines = drawn(shown, columns, 6)
  for lane in 0..24 {
    for x in 0..columns {
      expect has_dot(lines, 2 * x, lane)
        == shown.trail.marks.has(trail.Spot { lane, column: span.first + x })
    }
  }
}

test "a shrunken trail reaches from edge to edge, and leaves out no mark" {
  shown = rival.Run.new(each(Crossing.all).course()).race
  span = span_of([shown])
  width = each(1, 33, 80)
  lines = drawn(shown, width, 3)
  for spot, _ in shown.trail.marks {
    expect has_dot(
      lines,
      (spot.column - span.first) * width * 2 / (span.end - span.first),
      spot.lane / 2,
    )
  }
}

test "the span reaches the far shade even if the trail doesn't" {
  expect span_of([Race.new(Course.new([sand(60)]))]) == Span { first: -1, end: 76 }
}

test "a cell is red if it holds a skid, or else purple if it holds a missed beat, or else brown" {
  // Every third tap is late, and short contacts can't hold the descent.
  var shown = Race.new(Course.new([sand(90), sand(40, -10), sand(40)]))
  for tick in 0..160 {
    shown.tick(if tick % 27 is 0 | 8 | 16 { :short } else { none })
  }

  span = span_of([shown])
  (width, rows) = each((span.end - span.first, 6), (80, 4), (33, 1))
  var frame = Frame.new((width, rows))
  draw(edit frame, 0, rows, shown, span)

  var qualities = Map<(Int, Int), List<Quality>>()
  for spot, mark in shown.trail.marks {
    x = (spot.column - span.first) * width / (span.end - span.first)
    qualities.get_or_insert((x, spot.lane * rows / 24), []).push(mark.quality)
  }

  screen = cells(frame)
  var seen = Set<Hue>()
  for (x, y), held in qualities {
    expected: Hue = if held.has(:skid) {
      :red
    } else if held.has(:off_beat) {
      :purple
    } else {
      :brown
    }

    expect hue(screen[y][x].color) == expected
    seen.add(expected)
  }

  expect seen.size == 3
}
