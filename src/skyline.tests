import ./course { sand }

const dune = Course.new([sand(8, 12), sand(8, -12)])

fn lines(frame: Frame) -> List<Text> { frame.text().lines().map(line => "{line.trim_end()}") }

test "the horizon rises and falls with the slope, and has bushes in the shade" {
  var frame = Frame.new((20, 3))
  horizon = Horizon { top: 0, rows: 3, left: -2, focus: 4 }
  horizon.draw(edit frame, dune, [Marker { column: 4, glyph: 'v' }])
  expect lines(frame) == ["      v", "█▄    ▁▂▃▄▅▄▃▂▁   ▇▅", "▅▅▅▆▇███████████▇▆▅▅"]
}

test "an overview fits the whole dune into its rows" {
  var frame = Frame.new((8, 1))
  draw_overview(edit frame, 0, 1, dune, Span { first: 0, end: 16 })
  expect lines(frame) == ["▁▃▅██▅▃▁"]
}

test "the snakes move along the course's row" {
  var frame = Frame.new((16, 1))
  markers = [Marker { column: -20, glyph: 'a' }, Marker { column: 100, glyph: 'b' }]
  draw_progress(edit frame, 0, Course.new([sand(100)]), markers)
  expect lines(frame) == ["a▁▁▁▁▁▁▁▁▁▁▁b▁▁▁"]
}

test "a marker stays in view above a climb and below a descent" {
  var frame = Frame.new((80, 5))
  markers = [Marker { column: 0, glyph: 'a' }, Marker { column: 79, glyph: 'b' }]
  horizon = Horizon { top: 0, rows: 5, left: 0, focus: 32 }
  horizon.draw(edit frame, Course.new([sand(80, 12)]), markers)
  expect lines(frame)[4].starts_with("a") and lines(frame)[0].ends_with("b")
}
