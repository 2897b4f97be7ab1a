import colors
import ./course { Slope, sand }
import ./frames { cells }
import ./players { Player }

fn text(runs: [Run]) -> Text { runs.map(run => run.text).join("") }

test "the marker is in the beat's zone exactly when a tap would be on the beat" {
  expect text(beat(:swinging(2))) == "beat ····██····▒▒▒▒▒▒········"
  state: Head = each(:planted(1), :swinging(each(1..=14)), :resting)
  expect text(beat(state)).contains("▒▒▒▒▒▒") == (state.timing() is not :on_beat)
}

test "grip is shown against what the slope demands" {
  expect text(grip(Footing { grip: 6, slope: 4 })) == "grip ████▓▓·················· 6, needs 4"
  expect text(grip(Footing { grip: 4, slope: -4 })) == "grip ████···················· 4, needs 4"
  expect text(grip(Footing { grip: 4, slope: 7 })) == "grip ████xxx················· 4/7 SLIPPING"
}

test "heat reads 100% only when a segment is scorched" {
  expect text(warmth(0)) == "heat ···················· 0%"
  expect text(warmth(999)) == "heat ███████████████████· 99%"
  expect text(warmth(1000)) == "heat ████████████████████ 100%"
}

test "hints name the key for each slope" {
  var frame = Frame.new((24, 1))
  draw_hints(edit frame, 0, Course.new([sand(6, 4), sand(6, 8), sand(6, -9)]), 0)
  expect frame.text().trim_end() == `j  /  k  /  l  \  j`
}

test "the longest words about grip stand clear of the heat gauge, which fits in 80 columns" {
  expect text(grip(Footing { grip: 11, slope: 12 })).ends_with(" 11/12 SLIPPING")
  footing = Footing { grip: each(1..=24), slope: each(0, 9, 12) }
  expect 1 + text(grip(footing)).char_count() + 3 <= second_column
  expect second_column + text(warmth(1000)).char_count() < 80
}

test "slopes of 11 and 12 are marked apart from those that any l on the beat holds" {
  var frame = Frame.new((30, 1))
  course = Course.new([sand(6, 10), sand(6, 11), sand(6, 12), sand(6, -11), sand(6, -10)])
  draw_hints(edit frame, 0, course, 0)
  expect frame.text().trim_end() == `l  /  l! /  l! /  l! \  l  \`

  support = each(colors.ColorSupport.ansi16, colors.ColorSupport.true_color)
  backgrounds = cells(frame)[0].map(cell => cell.rounded(support).background)
  expect backgrounds[6..24].all(color => color != backgrounds[0] and color != backgrounds[29])
}

test "the mark is on exactly the slopes where l holds early in the green, and not at its end" {
  slope: Slope = each(-12..=12)
  course = Course.new([sand(60), sand(200, slope)])
  holds = [5, 7].map(swing => {
    Player.one_key(:long, swing).race_for(course, 220).tally.slips == 0
  })

  expect holds == [true, not needs_early_tap(slope)]
}
