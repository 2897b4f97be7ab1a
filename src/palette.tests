// These look at the game as a terminal shows it, after rounding each color to one that it has.
import colors { ColorSupport }
import extra/tui { Color, Frame }
import ./app { App }
import ./course { Surface }
import ./crossings { Crossing }
import ./field
import ./frames {
  Cell, Hue, cells, has_bright_green, hue, is_any_green, least_difference, pixel, rounded, seen,
  supports,
}
import ./grounds { raced_grounds }
import ./players { Player, l_on_6 }
import ./race { Race }
import ./race_screen
import ./results_screen
import ./skyline
import ./strip
import ./trail { Spot, worse }

with Colors = TerminalColors { support: :true_color }

// Returns a race after every eighth tick, for a player who keeps the beat with the hinted contacts,
// one who misses it, and one who slips.
fn moments_on(crossing: Crossing) -> List<Race> {
  [Player.band_keys(6), :band_keys(8), :one_key(:short, 6)].flat_map(player => {
    player.moments(crossing.course(), 480, ticks => ticks % 8 == 0)
  })
}

fn field_of(shown: Race) -> List<List<Cell>> {
  var frame = Frame.new((80, field.rows))
  field.draw(edit frame, 0, shown)
  cells(frame)
}

// Of 16 colors, none is a brown that would show on sand.
fn hue_in_16(quality: Quality) -> Hue? {
  match quality {
    :clean => none
    :off_beat => :purple
    :skid => :red
  }
}

test "on any terminal and any ground, a color means bare ground or one kind of track, never two" {
  support = each(supports)
  Colors.support = support
  var meanings = List<(Ground, Color, Quality?)>()
  for shown in moments_on(each(Crossing.all)) {
    left = field.left_edge(shown.snake, 80)
    screen = field_of(shown)

    // The snake and its shadow are further right than these columns.
    for x in 0..10 {
      for lane in 0..24 {
        color = rounded(pixel(screen, x, lane + 1), support)
        quality = shown.trail.marks.get(Spot { lane, column: left + x })?.quality
        meanings.push_unique((shown.course.ground(left + x), color, quality))
      }
    }
  }

  expect Quality.all.all(quality => meanings.any(meaning => meaning.2 == quality))
  for (place, color, quality) in meanings {
    expect meanings.count(other => other.0 == place and other.1 == color) == 1
    if support is :ansi16 and quality is some(track) { expect hue(color) == hue_in_16(track) }
  }
}

test "on any terminal, the dots in the results stand out from the ground, and from other kinds" {
  support = each(supports)
  Colors.support = support
  var meanings = List<(Color, Quality)>()
  for shown in moments_on(each(Crossing.all)).filter(moment => moment.ticks % 120 == 0) {
    span = strip.span_of([shown])
    var frame = Frame.new((80, 4)), worst = Map<(Int, Int), Quality>()
    strip.draw(edit frame, 0, 4, shown, span)
    for spot, track in shown.trail.marks {
      edit quality = worst.get_or_insert((span.x(spot.column, 80), spot.lane / 6), :clean)
      quality = worse(quality, track.quality)
    }

    screen = cells(frame)
    for (x, y), quality in worst {
      cell = screen[y][x].rounded(support)
      expect cell.color != cell.background
      if support is :ansi16 { expect hue(cell.color) == hue_in_16(quality) }
      meanings.push_unique((cell.color, quality))
    }
  }

  expect meanings.size == 3 and meanings.all(a => meanings.count(b => a.0 == b.0) == 1)
}

test "on any terminal, shade, sand and rusty sand have no color in common on level ground" {
  support = each(supports)
  Colors.support = support
  var meanings = List<(Color, Surface)>()
  for shown in moments_on(:pan) {
    left = field.left_edge(shown.snake, 80)
    for x, cell in field_of(shown)[0][60..] {
      place = shown.course.ground(left + 60 + x)
      if place.slope == 0 {
        meanings.push_unique((cell.rounded(support).background, place.surface))
      }
    }
  }

  expect Surface.all.all(surface => meanings.any(meaning => meaning.1 == surface))
  expect meanings.all(a => meanings.count(b => a.0 == b.0) == 1)
}

test "with 16 colors too, there's green on the snake exactly when a tap would be on the beat" {
  Colors.support = :ansi16
  for shown in moments_on(:pan) {
    has_green = field_of(shown).any(row => row.any(cell => has_bright_green(cell.rounded(:ansi16))))

    expect has_green == (shown.snake.head.timing() is :on_beat)
  }
}

test "in 256 colors, nothing on the way up The Wall is olive, pale green or gray-green" {
  var game = App.new(:wall), screens = List<Frame>()
  game.start(:wall)
  Colors.support = :ansi256
  while game.stage is not :results {
    var frame = Frame.new((80, 24))
    l_on_6.step(edit game)
    if game.stage is :results {
      results_screen.draw(edit frame, game)
    } else if game.race.ticks % 10 == 1 {
      race_screen.draw(edit frame, game)
    } else {
      continue
    }

    screens.push(frame)
  }

  var painted = List<Color>()
  for cell in screens.flat_map(frame => cells(frame).join([])) {
    painted.push_unique(cell.background)
    if cell.glyph is not ' ' | '\u{2800}' { painted.push_unique(cell.color) }
  }

  shown = painted.map(color => rounded(color, :ansi256))
  expect shown.filter(color => color is :numbered(58 | 66 | 186 | 187)) == []
}

test "on any terminal and in any sky, a bush is green" {
  (support, rows) = (each(supports), each(1..=6))
  var frame = Frame.new((1, rows))
  horizon = skyline.Horizon { top: 0, rows, left: each(-7..0), focus: -9 }
  Colors.support = support
  horizon.draw(edit frame, Crossing.wall.course(), [])

  // The bush is the highest thing there.
  top = cells(frame).first_where(row => row[0].glyph != ' ') else panic("there's no bush")
  expect is_any_green(seen(top[0].color, support))
}

test "planted segments are darker than lifted ones, and both redden with heat" {
  (scheme, lane) = (Scheme.all_colors, each(0..24))
  planted = scheme.skin(Segment { position: 0 }, lane)
  lifted = scheme.skin(Segment { position: 0, is_planted: false }, lane)
  expect planted.red < lifted.red and planted.green < lifted.green and planted.blue < lifted.blue
  scorched = Segment { position: 0, is_planted: each(true, false), heat: max_heat }
  expect hue(scheme.skin(scorched, lane).color()) == :red
}

// Returns every color that a terminal shows for a planted or a lifted segment, at any heat.
fn skins(is_planted: Bool, support: ColorSupport) -> List<colors.Color> {
  var found = List<colors.Color>()
  for heat in 0..=max_heat by 10 {
    for lane in 0..4 {
      skin = scheme_for(support).skin(Segment { position: 0, is_planted, heat }, lane)
      found.push_unique(seen(skin.color(), support))
    }
  }

  found
}

test "on any terminal and at any heat, the body has no tinge of green" {
  expect skins(each(true, false), each(supports)).filter(is_any_green) == []
}

// Returns every color that a terminal shows for bare ground, on any course.
fn bare_grounds(support: ColorSupport) -> List<colors.Color> {
  raced_grounds().flat_map(ground => [false, true].map(is_textured => {
    seen(scheme_for(support).bare(ground, is_textured).color(), support)
  }))
}

test "on any terminal and at any heat, a lifted segment stands out from every slope" {
  support = each(supports)
  expect least_difference(skins(is_planted: false, support), bare_grounds(support)) > 8.0
}

test "on any terminal, the ghost is pale, isn't green, and is unlike the snake, ground and tracks" {
  support = each(supports)
  scheme = scheme_for(support)
  var others = skins(is_planted: true, support) + skins(is_planted: false, support)
  others.append(bare_grounds(support))
  others.push(seen(good.color(), support))
  for quality in Quality.all { others.push(seen(scheme.dot(quality).color(), support)) }
  ghost = seen(scheme.ghost.color(), support)
  expect ghost.to_oklab().0 > 0.8 and not is_any_green(ghost)
  expect least_difference([ghost], others) > 10.0
}

test "no level is nearer to a part of a color than the one that it's rounded to" {
  part = each(0..=255)
  distances = levels.map(level => (part - level).abs())
  expect distances[nearest_level(u8(part))] == distances.min()
}
