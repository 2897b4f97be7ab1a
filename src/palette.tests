// These look at each color as a terminal shows it, after rounding it to one that it has. Where the
// colors are drawn is in field.tests, skyline.tests and strip.tests.
import extra/tui { Color, Frame }
import ./app { App }
import ./frames { cells, hue, is_any_green, least_difference, rounded, seen, supports }
import ./grounds { raced_grounds }
import ./players { l_on_6 }
import ./race_screen
import ./results_screen

test "planted segments are darker than lifted ones, and both redden with heat" {
  (scheme, lane) = (Scheme.all_colors, each(0..24))
  planted = scheme.skin(Segment { position: 0 }, lane)
  lifted = scheme.skin(Segment { position: 0, is_planted: false }, lane)
  expect planted.red < lifted.red and planted.green < lifted.green and planted.blue < lifted.blue
  scorched = Segment { position: 0, is_planted: each(true, false), heat: max_heat }
  expect hue(scheme.skin(scorched, lane).color()) == :red
}

// Returns every color that a terminal shows for a planted or a lifted segment, at any heat.
fn skins(is_planted: Bool, support: ColorSupport) -> List<colors.Color> {
  var found = List<colors.Color>()
  for heat in 0..=max_heat by 10 {
    for lane in 0..4 {
      skin = scheme_for(support).skin(Segment { position: 0, is_planted, heat }, lane)
      found.push_unique(seen(skin.color(), support))
    }
  }

  found
}

test "on any terminal and at any heat, the body has no tinge of green" {
  expect skins(each(true, false), each(supports)).filter(is_any_green) == []
}

// Returns every color that a terminal shows for bare ground, on any course.
fn bare_grounds(support: ColorSupport) -> List<colors.Color> {
  raced_grounds().flat_map(ground => [false, true].map(is_textured => {
    seen(scheme_for(support).bare(ground, is_textured).color(), support)
  }))
}

test "on any terminal and at any heat, a lifted segment stands out from every slope" {
  support = each(supports)
  expect least_difference(skins(is_planted: false, support), bare_grounds(support)) > 8.0
}

test "on any terminal, the ghost is pale, isn't green, and is unlike the snake, ground and tracks" {
  support = each(supports)
  scheme = scheme_for(support)
  var others = skins(is_planted: true, support) + skins(is_planted: false, support)
  others.append(bare_grounds(support))
  others.push(seen(good.color(), support))
  for quality in Quality.all { others.push(seen(scheme.dot(quality).color(), support)) }
  ghost = seen(scheme.ghost.color(), support)
  expect ghost.to_oklab().0 > 0.8 and not is_any_green(ghost)
  expect least_difference([ghost], others) > 10.0
}

test "no level is nearer to a part of a color than the one that it's rounded to" {
  part = each(0..=255)
  distances = levels.map(level => (part - level).abs())
  expect distances[nearest_level(u8(part))] == distances.min()
}

// This draws whole screens, so it would also find a color that wasn't mixed here.
test "in 256 colors, nothing on the way up The Wall is olive, pale green or gray-green"
    with Colors = TerminalColors { support: :ansi256 } {
  var game = App.new(:wall), screens = List<Frame>()
  game.start(:wall)
  while game.stage is not :results {
    var frame = Frame.new((80, 24))
    l_on_6.step(edit game)
    if game.stage is :results {
      results_screen.draw(edit frame, game)
    } else if game.race.ticks % 10 == 1 {
      race_screen.draw(edit frame, game)
    } else {
      continue
    }

    screens.push(frame)
  }

  var painted = List<Color>()
  for cell in screens.flat_map(frame => cells(frame).join([])) {
    painted.push_unique(cell.background)
    if cell.glyph is not ' ' | '\u{2800}' { painted.push_unique(cell.color) }
  }

  shown = painted.map(color => rounded(color, :ansi256))
  expect shown.filter(color => color is :numbered(58 | 66 | 186 | 187)) == []
}
