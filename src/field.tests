import extra/tui { Color }
import ./course { Course, Stretch, Surface, sand }
import ./crossings { Crossing }
import ./frames {
  Hue, cells, has_bright_green, hue, hue_in_16, is_green_olive_or_teal, is_warm, least_difference,
  pixel, rich_supports, rounded, seen, supports,
}
import ./grounds { every_ground, raced_grounds }
import ./head { Contact }
import ./players { Player, k_on_6, varied_moments }
import ./trail { Quality }

// A test chooses another terminal by setting `Colors.support`.
with Colors = palette.TerminalColors { support: :true_color }

const level_sand = Course.new([sand(500)])

fn frame_of(current: Race) -> Frame {
  var frame = Frame.new((80, rows))
  draw(edit frame, 0, current)
  frame
}

fn drawn(current: Race) -> List<Text> {
  frame_of(current).text().lines().map(line => "{line.trim_end()}")
}

fn covers(body: Snake, spot: Spot) -> Bool {
  first = column_at(body.segments[spot.lane].position) - thickness(spot.lane) / 2
  first <= spot.column < first + thickness(spot.lane)
}

test "the snake stays in view, with room to see ahead" {
  current = Player.one_key(each(Contact.all), 6).race_for(level_sand, each(0, 5, 20, 100, 104))
  left = left_edge(current.snake, 80)
  expect current.snake.segments.all(segment => 12 < column_at(segment.position) - left < 52)
}

test "the snake is drawn with its tracks behind it, and clean sand ahead" {
  expect drawn(k_on_6.race_for(level_sand, 106))[3..8] == [
    " ▀▄          ▀▄          ▀▄         ▀▀▀▄",
    "  ▀▄          ▀▄          ▀▄      ▄▄█▀▀",
    "    █           █           █ ▄▄█▀▀",
    "     ▀▄          ▀▄          ▀▀▀",
    "       █           █          ███",
  ]
}

test "the head is green exactly when a tap would be on the beat, and nothing else ever is" {
  contact = each(Contact.all)
  var current = Player.one_key(contact, 6).race_for(level_sand, 5 * (contact.ticks + 6) + 1)
  var green_ticks = 0
  for _ in 0..contact.ticks + 16 {
    var tapped = copy current
    tapped.tick(:short)
    is_on_beat = tapped.tally.on_beat > current.tally.on_beat

    screen = cells(frame_of(current))
    head_x = current.head_column() - left_edge(current.snake, 80)
    expect has_bright_green(screen[0][head_x]) == is_on_beat
    green_rows = if is_on_beat { 2 } else { 0 }
    expect not screen[green_rows..].any(row => row.any(has_bright_green))
    if is_on_beat { green_ticks += 1 }
    current.tick(none)
  }

  expect green_ticks == 3
}

test "with 16 colors too, there's green on the snake exactly when a tap would be on the beat" {
  Colors.support = :ansi16
  for shown in varied_moments(:pan, 8) {
    has_green =
      cells(frame_of(shown)).any(row => row.any(cell => has_bright_green(cell.rounded(:ansi16))))

    expect has_green == (shown.snake.head.timing() is :on_beat)
  }
}

test "in 256 colors, only the head on the beat is green, even with a ghost or a hot snake" {
  Colors.support = :ansi256
  var painted = List<Color>(), earlier = Snake.new()
  whole = Player.rival.race(each(Crossing.all))
  for current in Player.rival.moments(whole.course, whole.ticks, ticks => ticks % 7 == 0) {
    var frame = Frame.new((80, rows))
    draw(edit frame, 0, current, earlier)

    for run in frame.runs().join([]) {
      painted.push_unique(run.style.color)
      painted.push_unique(run.style.background)
    }

    earlier = current.snake
  }

  expect painted.filter(color => is_green_olive_or_teal(seen(color, :ansi256)))
    == [palette.good.color()]
}

test "tracks are brown on the beat, purple off it, and red where the snake slid" {
  (swing, slope, quality, expected) = each(
    (6, 0, Quality.clean, Hue.brown),
    (3, 0, Quality.off_beat, Hue.purple),
    (6, -12, Quality.skid, Hue.red),
  )

  current = Player.one_key(:medium, swing).race_for(Course.new([sand(500, slope)]), 140)
  screen = cells(frame_of(current))
  left = left_edge(current.snake, 80)

  // The snake is further right than these columns.
  spots = current.trail.marks.keys().filter(spot => {
    left <= spot.column < left + 12 and current.trail.marks.get(spot)?.quality == quality
  })

  expect spots.size > 5
  for spot in spots {
    (x, y) = (spot.column - left, spot.lane + 1)
    expect screen[y / 2][x].glyph != ' ' and hue(pixel(screen, x, y)) == expected
  }
}

test "on any terminal and any ground, a color means bare ground or one kind of track, never two" {
  support = each(supports)
  Colors.support = support
  var meanings = List<(Ground, Color, Quality?)>()
  for shown in varied_moments(each(Crossing.all), 8) {
    left = left_edge(shown.snake, 80)
    screen = cells(frame_of(shown))

    // The snake and its shadow are further right than these columns.
    for x in 0..10 {
      for lane in 0..24 {
        color = rounded(pixel(screen, x, lane + 1), support)
        quality = shown.trail.marks.get(Spot { lane, column: left + x })?.quality
        meanings.push_unique((shown.course.ground(left + x), color, quality))
      }
    }
  }

  expect Quality.all.all(quality => meanings.any(meaning => meaning.2 == quality))
  for (ground, color, quality) in meanings {
    expect meanings.count(other => other.0 == ground and other.1 == color) == 1
    if support is :ansi16 and quality is some(track) { expect hue(color) == hue_in_16(track) }
  }
}

test "on any terminal, shade, sand and rusty sand have no color in common on level ground" {
  support = each(supports)
  Colors.support = support
  var meanings = List<(Color, Surface)>()
  for shown in varied_moments(:pan, 8) {
    left = left_edge(shown.snake, 80)
    for x, cell in cells(frame_of(shown))[0][60..] {
      ground = shown.course.ground(left + 60 + x)
      if ground.slope == 0 {
        meanings.push_unique((cell.rounded(support).background, ground.surface))
      }
    }
  }

  expect Surface.all.all(surface => meanings.any(meaning => meaning.1 == surface))
  expect meanings.all(a => meanings.count(b => a.0 == b.0) == 1)
}

test "the ghost is drawn where it lies and nowhere else, beneath the snake and its tracks" {
  current = k_on_6.race_for(level_sand, 100)
  ghost = k_on_6.race_for(level_sand, each(85..=115)).snake
  var frame = Frame.new((80, rows))
  draw(edit frame, 0, current, ghost)
  (alone, haunted) = (cells(frame_of(current)), cells(frame))

  // The player's shadow may fall on it.
  pale = [Colors.scheme().ghost.color(), Colors.scheme().ghost.toward(palette.black, 30).color()]
  for lane in 0..24 {
    for x in 0..80 {
      spot = Spot { lane, column: left_edge(current.snake, 80) + x }
      shown = pixel(haunted, x, lane + 1)
      if covers(current.snake, spot) or current.trail.marks.has(spot) {
        expect shown == pixel(alone, x, lane + 1)
      } else {
        expect pale.has(shown) == covers(ghost, spot)
      }
    }
  }

  expect (haunted == alone) == (ghost == current.snake)
}

// Returns moments of races over this ground, with every contact, both on and off the beat.
fn moments_over(ground: Ground) -> List<Race> {
  course = Course.new([Stretch { columns: 300, ground }])
  Contact.all.flat_map(contact => [2, 5].flat_map(swing => {
    Player.one_key(contact, swing).moments(course, 118, ticks => ticks is 79 | 92 | 105 | 118)
  }))
}

// What a pixel of one kind of ground shows. No quality means bare ground.
data Sight { color: Color, quality: Quality?, is_shadowed: Bool }

fn sights(ground: Ground) -> List<Sight> {
  var found = List<Sight>()
  for current in moments_over(ground) {
    left = left_edge(current.snake, 80)
    screen = cells(frame_of(current))
    for lane in 1..24 {
      for x in 0..80 {
        spot = Spot { lane, column: left + x }
        if current.course.ground(spot.column) != ground or covers(current.snake, spot) { continue }

        // The two pixels of a cell may be blended, so this reaches a lane further each way.
        is_shadowed = current.snake.segments[max(lane - 2, 0)..=lane].any(segment => {
          (column_at(segment.position) - spot.column).abs() <= 2
        })

        quality = current.trail.marks.get(spot)?.quality
        found.push_unique(Sight { color: pixel(screen, x, lane + 1), quality, is_shadowed })
      }
    }
  }

  found
}

test "on any ground, sunny sand and clean tracks are warm, and none is green" {
  (ground, support) = (each(every_ground()), each(rich_supports))
  Colors.support = support
  found = sights(ground)
  expect found.any(sight => sight.quality is none) and found.any(sight => sight.quality == :clean)
  expect found.any(sight => sight.is_shadowed)
  for sight in found {
    shown = seen(sight.color, support)
    expect not is_green_olive_or_teal(shown)
    if sight.quality == :clean or (sight.quality is none and ground.surface is not :shade) {
      expect is_warm(shown)
    }
  }
}

test "on any course, each kind of track stands out from its ground and from the other kinds" {
  (ground, support) = (each(raced_grounds()), each(rich_supports))
  Colors.support = support
  lit = sights(ground)
    .filter(sight => not sight.is_shadowed)
    .map(sight => { (sight.quality, seen(sight.color, support)) })

  for (quality, color) in lit {
    others = lit.filter(other => other.0 != quality).map(other => other.1)
    expect least_difference([color], others) > 5.0
  }
}
