import ./course { sand }

fn text(runs: [Run]) -> Text { runs.map(run => run.text).join("") }

test "the marker is in the beat's zone exactly when a tap would be on the beat" {
  expect text(beat(:swinging(2))) == "beat ····██····▒▒▒▒▒▒········"
  state: Head = each(:planted(1), :swinging(each(1..=14)), :resting)
  expect text(beat(state)).contains("▒▒▒▒▒▒") == (state.timing() is not :on_beat)
}

test "grip is shown against what the slope demands" {
  expect text(grip(Footing { grip: 6, slope: 4 })) == "grip ████▓▓·················· 6, needs 4"
  expect text(grip(Footing { grip: 4, slope: -4 })) == "grip ████···················· 4, needs 4"
  expect text(grip(Footing { grip: 4, slope: 7 })) == "grip ████xxx················· 4/7 SLIPPING"
}

test "heat reads 100% only when a segment is scorched" {
  expect text(warmth(0)) == "heat ···················· 0%"
  expect text(warmth(999)) == "heat ███████████████████· 99%"
  expect text(warmth(1000)) == "heat ████████████████████ 100%"
}

test "hints name the key for each slope" {
  var frame = Frame.new((24, 1))
  draw_hints(edit frame, 0, Course.new([sand(6, 4), sand(6, 8), sand(6, -9)]), 0)
  expect frame.text().trim_end() == `j  /  k  /  l  \  j`
}
