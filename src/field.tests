import extra/tui { Color }
import ./course { Course, Stretch, sand }
import ./crossings { Crossing }
import ./frames {
  Cell, Hue, cells, has_bright_green, hue, is_green_olive_or_teal, is_warm, least_difference, pixel,
  rich_supports, seen,
}
import ./grounds { every_ground, raced_grounds }
import ./head { Contact }
import ./players { Player, k_on_6 }
import ./skyline
import ./strip
import ./trail { Quality }
import ./rival

// A test chooses another terminal by setting `Colors.support`.
with Colors = palette.TerminalColors { support: :true_color }

const level_sand = Course.new([sand(500)])

fn frame_of(current: Race) -> Frame {
  var frame = Frame.new((80, rows))
  draw(edit frame, 0, current)
  frame
}

fn drawn(current: Race) -> List<Text> {
  frame_of(current).text().lines().map(line => "{line.trim_end()}")
}

test "the snake stays in view, with room to see ahead" {
  current = Player.one_key(each(Contact.all), 6).race_for(level_sand, each(0, 5, 20, 100, 104))
  left = left_edge(current.snake, 80)
  expect current.snake.segments.all(segment => 12 < column_at(segment.position) - left < 52)
}

test "the snake is drawn with its tracks behind it, and clean sand ahead" {
  expect drawn(k_on_6.race_for(level_sand, 106))[3..8] == [
    " ▀▄          ▀▄          ▀▄         ▀▀▀▄",
    "  ▀▄          ▀▄          ▀▄      ▄▄█▀▀",
    "    █           █           █ ▄▄█▀▀",
    "     ▀▄          ▀▄          ▀▀▀",
    "       █           █          ███",
  ]
}

test "the head is green exactly when a tap would be on the beat, and nothing else ever is" {
  contact = each(Contact.all)
  var current = Player.one_key(contact, 6).race_for(level_sand, 5 * (contact.ticks + 6) + 1)
  var green_ticks = 0
  for _ in 0..contact.ticks + 16 {
    var tapped = copy current
    tapped.tick(:short)
    is_on_beat = tapped.tally.on_beat > current.tally.on_beat

    screen = cells(frame_of(current))
    head_x = current.head_column() - left_edge(current.snake, 80)
    expect has_bright_green(screen[0][head_x]) == is_on_beat
    green_rows = if is_on_beat { 2 } else { 0 }
    expect not screen[green_rows..].any(row => row.any(has_bright_green))
    if is_on_beat { green_ticks += 1 }
    current.tick(none)
  }

  expect green_ticks == 3
}

test "tracks are brown on the beat, purple off it, and red where the snake slid" {
  (swing, slope, quality, expected) = each(
    (6, 0, Quality.clean, Hue.brown),
    (3, 0, Quality.off_beat, Hue.purple),
    (6, -12, Quality.skid, Hue.red),
  )

  current = Player.one_key(:medium, swing).race_for(Course.new([sand(500, slope)]), 140)
  screen = cells(frame_of(current))
  left = left_edge(current.snake, 80)

  // The snake is further right than these columns.
  spots = current.trail.marks.keys().filter(spot => {
    left <= spot.column < left + 12 and current.trail.marks.get(spot)?.quality == quality
  })

  expect spots.size > 5
  for spot in spots {
    y = spot.lane + 1
    cell = screen[y / 2][spot.column - left]
    is_background = y % 2 == 1 and cell.glyph == '▀'
    expect cell.glyph != ' '
    expect hue(if is_background { cell.background } else { cell.color }) == expected
  }
}

fn covers(body: Snake, spot: Spot) -> Bool {
  first = column_at(body.segments[spot.lane].position) - thickness(spot.lane) / 2
  first <= spot.column < first + thickness(spot.lane)
}

test "the ghost is drawn where it lies and nowhere else, beneath the snake and its tracks" {
  current = k_on_6.race_for(level_sand, 100)
  ghost = k_on_6.race_for(level_sand, each(85..=115)).snake
  var frame = Frame.new((80, rows))
  draw(edit frame, 0, current, ghost)
  (alone, haunted) = (cells(frame_of(current)), cells(frame))

  // The player's shadow may fall on it.
  pale = [Colors.scheme().ghost.color(), Colors.scheme().ghost.toward(palette.black, 30).color()]
  for lane in 0..24 {
    for x in 0..80 {
      spot = Spot { lane, column: left_edge(current.snake, 80) + x }
      shown = pixel(haunted, x, lane + 1)
      if covers(current.snake, spot) or current.trail.marks.has(spot) {
        expect shown == pixel(alone, x, lane + 1)
      } else {
        expect pale.has(shown) == covers(ghost, spot)
      }
    }
  }

  expect (haunted == alone) == (ghost == current.snake)
}

// Returns moments of races over that ground, with every contact, both on and off the beat.
fn moments_over(ground: Ground) -> List<Race> {
  course = Course.new([Stretch { columns: 300, ground }])
  Contact.all.flat_map(contact => [2, 5].flat_map(swing => {
    Player.one_key(contact, swing).moments(course, 118, ticks => ticks is 79 | 92 | 105 | 118)
  }))
}

// What a pixel of one kind of ground shows. No quality means bare ground.
data Sight { color: Color, quality: Quality?, is_shadowed: Bool }

fn sights(ground: Ground) -> List<Sight> {
  var found = List<Sight>()
  for current in moments_over(ground) {
    left = left_edge(current.snake, 80)
    screen = cells(frame_of(current))
    for lane in 1..24 {
      for x in 0..80 {
        spot = Spot { lane, column: left + x }
        if current.course.ground(spot.column) != ground or covers(current.snake, spot) { continue }

        // The two pixels of a cell may be blended, so this reaches a lane further each way.
        is_shadowed = current.snake.segments[max(lane - 2, 0)..=lane].any(segment => {
          (column_at(segment.position) - spot.column).abs() <= 2
        })

        quality = current.trail.marks.get(spot)?.quality
        found.push_unique(Sight { color: pixel(screen, x, lane + 1), quality, is_shadowed })
      }
    }
  }

  found
}

test "on any ground, sunny sand and clean tracks are warm, and none is green" {
  (ground, support) = (each(every_ground()), each(rich_supports))
  Colors.support = support
  found = sights(ground)
  expect found.any(sight => sight.quality is none) and found.any(sight => sight.quality == :clean)
  expect found.any(sight => sight.is_shadowed)
  for sight in found {
    shown = seen(sight.color, support)
    expect not is_green_olive_or_teal(shown)
    if sight.quality == :clean or (sight.quality is none and ground.surface is not :shade) {
      expect is_warm(shown)
    }
  }
}

test "on any course, each kind of track stands out from its ground and from the other kinds" {
  (ground, support) = (each(raced_grounds()), each(rich_supports))
  Colors.support = support
  lit = sights(ground)
    .filter(sight => not sight.is_shadowed)
    .map(sight => { (sight.quality, seen(sight.color, support)) })

  for (quality, color) in lit {
    others = lit.filter(other => other.0 != quality).map(other => other.1)
    expect least_difference([color], others) > 5.0
  }
}

test "on any ground, the dunes and the results' sand and dots are as warm, and none is green" {
  (ground, support) = (each(every_ground()), each(rich_supports))
  shown = Race.new(Course.new([Stretch { columns: 9, ground }]))
  span = skyline.Span { first: 0, end: 9 }
  var frame = Frame.new((9, 3))
  Colors.support = support
  strip.draw(edit frame, 0, 1, shown, span)
  skyline.draw_overview(edit frame, 1, 1, shown.course, span)
  skyline.Horizon { top: 2, rows: 1, left: 0, focus: 0 }.draw(edit frame, shown.course, [])
  dots = Quality.all.map(quality => seen(Colors.scheme().dot(quality).color(), support))

  screen = cells(frame)
  pale = seen(screen[0][0].background, support)
  sands = [pale, seen(screen[1][0].color, support), seen(screen[2][0].color, support)]
  expect ground.surface is :shade or sands.all(is_warm)
  expect is_warm(dots[0]) and not (dots + sands[..2]).any(is_green_olive_or_teal)
  for at, dot in dots {
    expect least_difference([dot], dots[at + 1..] + [pale]) > 10.0
  }
}

test "in 256 colors, only the head on the beat is green, even with a ghost or a hot snake" {
  Colors.support = :ansi256
  var current = Race.new(each(Crossing.all).course()), earlier = current.snake
  var painted = List<Color>()
  while current.outcome() is none {
    current.tick(rival.tap(current))
    if current.ticks % 7 != 0 { continue }
    var frame = Frame.new((80, rows))
    draw(edit frame, 0, current, earlier)

    for run in frame.runs().join([]) {
      painted.push_unique(run.style.color)
      painted.push_unique(run.style.background)
    }

    earlier = current.snake
  }

  expect painted.filter(color => is_green_olive_or_teal(seen(color, :ansi256)))
    == [palette.good.color()]
}
