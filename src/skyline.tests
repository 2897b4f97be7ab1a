import ./course { Stretch, sand }
import ./crossings { Crossing }
import ./frames {
  cells, is_any_green, is_green_olive_or_teal, is_warm, rich_supports, seen, supports,
}
import ./grounds { every_ground }

// A test chooses another terminal by setting `Colors.support`.
with Colors = palette.TerminalColors { support: :true_color }

const dune = Course.new([sand(8, 12), sand(8, -12)])

fn lines(frame: Frame) -> List<Text> { frame.text().lines().map(line => "{line.trim_end()}") }

test "the horizon rises and falls with the slope, and has bushes in the shade" {
  var frame = Frame.new((20, 3))
  horizon = Horizon { top: 0, rows: 3, left: -2, focus: 4 }
  horizon.draw(edit frame, dune, [Marker { column: 4, glyph: 'v' }])
  expect lines(frame) == ["      v", "█▄    ▁▂▃▄▅▄▃▂▁   ▇▅", "▅▅▅▆▇███████████▇▆▅▅"]
}

test "an overview fits the whole dune into its rows" {
  var frame = Frame.new((8, 1))
  draw_overview(edit frame, 0, 1, dune, Span { first: 0, end: 16 })
  expect lines(frame) == ["▁▃▅██▅▃▁"]
}

test "the snakes move along the course's row" {
  var frame = Frame.new((16, 1))
  markers = [Marker { column: -20, glyph: 'a' }, Marker { column: 100, glyph: 'b' }]
  draw_progress(edit frame, 0, Course.new([sand(100)]), markers)
  expect lines(frame) == ["a▁▁▁▁▁▁▁▁▁▁▁b▁▁▁"]
}

test "a marker stays in view above a climb and below a descent" {
  var frame = Frame.new((80, 5))
  markers = [Marker { column: 0, glyph: 'a' }, Marker { column: 79, glyph: 'b' }]
  horizon = Horizon { top: 0, rows: 5, left: 0, focus: 32 }
  horizon.draw(edit frame, Course.new([sand(80, 12)]), markers)
  expect lines(frame)[4].starts_with("a") and lines(frame)[0].ends_with("b")
}

test "on any terminal and in any sky, a bush is green" {
  (support, rows) = (each(supports), each(1..=6))
  var frame = Frame.new((1, rows))
  horizon = Horizon { top: 0, rows, left: each(-7..0), focus: -9 }
  Colors.support = support
  horizon.draw(edit frame, Crossing.wall.course(), [])

  // The bush is the highest thing there.
  top = cells(frame).first_where(row => row[0].glyph != ' ') else panic("there's no bush")
  expect is_any_green(seen(top[0].color, support))
}

test "on any sunny ground the dunes are warm, and in an overview no ground is green" {
  (ground, support) = (each(every_ground()), each(rich_supports))
  Colors.support = support
  course = Course.new([Stretch { columns: 9, ground }])
  var frame = Frame.new((9, 2))
  draw_overview(edit frame, 0, 1, course, Span { first: 0, end: 9 })
  Horizon { top: 1, rows: 1, left: 0, focus: 0 }.draw(edit frame, course, [])

  dunes = cells(frame).map(row => seen(row[0].color, support))
  expect ground.surface is :shade or dunes.all(is_warm)
  expect not is_green_olive_or_teal(dunes[0])
}
