import ./course { sand }

const dune = Course.new([sand(8, 12), sand(8, -12)])

fn lines(frame: Frame) -> List<Text> { frame.text().lines().map(line => "{line.trim_end()}") }

test "the horizon rises and falls with the slope, and has bushes in the shade" {
  var frame = Frame.new((20, 3))
  horizon = Horizon { top: 0, rows: 3, left: -2, focus: 4 }
  horizon.draw(edit frame, dune, [Marker { column: 4, glyph: 'v' }])
  expect lines(frame) == ["      v", "█▄    ▁▂▃▄▅▄▃▂▁   ▇▅", "▅▅▅▆▇███████████▇▆▅▅"]
}

test "an overview fits the whole dune into its rows" {
  var frame = Frame.new((8, 1))
  draw_overview(edit frame, 0, 1, dune, Span { first: 0, end: 16 })
  expect lines(frame) == ["▁▃▅██▅▃▁"]
}

test "the snakes move along the course's row" {
  var frame = Frame.new((16, 1))
  markers = [Marker { column: -20, glyph: 'a' }, Marker { column: 100, glyph: 'b' }]
  draw_progress(edit frame, 0, Course.new([sand(100)]), markers)
  expect lines(frame) == ["a▁▁▁▁▁▁▁▁▁▁▁b▁▁▁"]
}
