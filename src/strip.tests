import extra/tui { Color }
import ./course { Course, Stretch, sand }
import ./crossings { Crossing }
import ./frames {
  Hue, cells, hue, hue_in_16, is_green_olive_or_teal, is_warm, least_difference, rich_supports,
  seen, supports,
}
import ./grounds { every_ground }
import ./players { varied_moments }
import ./rival

// A test chooses another terminal by setting `Colors.support`.
with Colors = palette.TerminalColors { support: :true_color }

// Returns whether the dot at x and y is raised.
fn has_dot(lines: [Text], x: Int, y: Int) -> Bool {
  pattern = Int(lines[y / 4].char_list()[x / 2]) - 0x2800
  bit = if y % 4 == 3 { 6 + x % 2 } else { y % 4 + 3 * (x % 2) }
  (pattern >> bit) % 2 == 1
}

fn drawn(shown: Race, width: Size, rows: Size) -> List<Text> {
  var frame = Frame.new((width, rows))
  draw(edit frame, 0, rows, shown, span_of([shown]))
  frame.text().lines().map(line => "{line}")
}

test "at full size, there's a dot for each mark and no other" {
  shown = rival.Run.new(Course.new([sand(60)])).race
  span = span_of([shown])
  columns = span.end - span.first
  lines = drawn(shown, columns, 6)
  for lane in 0..24 {
    for x in 0..columns {
      expect has_dot(lines, 2 * x, lane)
        == shown.trail.marks.has(trail.Spot { lane, column: span.first + x })
    }
  }
}

test "a shrunken trail reaches from edge to edge, and leaves out no mark" {
  shown = rival.Run.new(each(Crossing.all).course()).race
  span = span_of([shown])
  width = each(1, 33, 80)
  lines = drawn(shown, width, 3)
  for spot, _ in shown.trail.marks {
    expect has_dot(
      lines,
      (spot.column - span.first) * width * 2 / (span.end - span.first),
      spot.lane / 2,
    )
  }
}

test "the span reaches the far shade even if the trail doesn't" {
  expect span_of([Race.new(Course.new([sand(60)]))]) == Span { first: -1, end: 76 }
}

test "a cell is red if it holds a skid, or else purple if it holds a missed beat, or else brown" {
  // Every third tap is late, and short contacts can't hold the descent.
  var shown = Race.new(Course.new([sand(90), sand(40, -10), sand(40)]))
  for tick in 0..160 {
    shown.tick(if tick % 27 is 0 | 8 | 16 { :short } else { none })
  }

  span = span_of([shown])
  (width, rows) = each((span.end - span.first, 6), (80, 4), (33, 1))
  var frame = Frame.new((width, rows))
  draw(edit frame, 0, rows, shown, span)

  var qualities = Map<(Int, Int), List<Quality>>()
  for spot, mark in shown.trail.marks {
    x = (spot.column - span.first) * width / (span.end - span.first)
    qualities.get_or_insert((x, spot.lane * rows / 24), []).push(mark.quality)
  }

  screen = cells(frame)
  var hues = Set<Hue>()
  for (x, y), held in qualities {
    expected: Hue = if held.has(:skid) {
      :red
    } else if held.has(:off_beat) {
      :purple
    } else {
      :brown
    }

    expect hue(screen[y][x].color) == expected
    hues.add(expected)
  }

  expect hues.size == 3
}

test "on any terminal, the dots stand out from the ground, and from other kinds" {
  support = each(supports)
  Colors.support = support
  var meanings = List<(Color, Quality)>()
  for shown in varied_moments(each(Crossing.all), 120) {
    span = span_of([shown])
    var frame = Frame.new((80, 4)), worst = Map<(Int, Int), Quality>()
    draw(edit frame, 0, 4, shown, span)
    for spot, track in shown.trail.marks {
      edit quality = worst.get_or_insert((span.x(spot.column, 80), spot.lane / 6), :clean)
      quality = worse(quality, track.quality)
    }

    screen = cells(frame)
    for (x, y), quality in worst {
      cell = screen[y][x].rounded(support)
      expect cell.color != cell.background
      if support is :ansi16 { expect hue(cell.color) == hue_in_16(quality) }
      meanings.push_unique((cell.color, quality))
    }
  }

  expect meanings.size == 3 and meanings.all(a => meanings.count(b => a.0 == b.0) == 1)
}

test "on any ground, the sand and clean dots are warm, none is green, and each dot stands out" {
  (ground, support) = (each(every_ground()), each(rich_supports))
  Colors.support = support
  shown = Race.new(Course.new([Stretch { columns: 9, ground }]))
  var frame = Frame.new((9, 1))
  draw(edit frame, 0, 1, shown, Span { first: 0, end: 9 })

  pale = seen(cells(frame)[0][0].background, support)
  dots = Quality.all.map(quality => seen(Colors.scheme().dot(quality).color(), support))
  expect ground.surface is :shade or is_warm(pale)
  expect is_warm(dots[0]) and not (dots + [pale]).any(is_green_olive_or_teal)
  for at, dot in dots {
    expect least_difference([dot], dots[at + 1..] + [pale]) > 10.0
  }
}
