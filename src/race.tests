import ./course { Slope, sand, scorching, shade }
import ./snake { slant }
import ./trail { Quality }

// Taps, and then waits until the head has swung for `swing` ticks.
fn Race.stride(edit self, contact: Contact, swing: Int) {
  @tick(contact)
  for _ in 1..contact.ticks + swing { @tick(none) }
}

test "the clock waits for the first tap" {
  var race = Race.new(Course.new([sand(50)]))
  for _ in 0..20 { race.tick(none) }
  expect race.ticks == 0 and race.trail.marks.is_empty()
  race.stride(:medium, 6)
  expect race.ticks == 10
}

test "a race is won once the whole snake is in the far shade, and then stands still" {
  var race = Race.new(Course.new([sand(50)]))
  while race.head_column() < 50 { race.stride(:short, 6) }
  expect race.outcome() is none
  for _ in 0..4 { race.stride(:short, 6) }
  expect race.outcome() == :arrived
  before = race
  race.stride(:long, 6)
  expect race.ticks == before.ticks and race.snake == before.snake and race.tally == before.tally
}

test "lying on the sand scorches the snake, and lying in the shade cools it" {
  in_shade = each(true, false)
  var race = Race.new(Course.new([scorching(55), if in_shade { shade(200) } else { sand(200) }]))
  for _ in 0..8 { race.stride(:long, 6) }
  expect race.snake.heat() > 0
  for _ in 0..150 { race.tick(none) }
  if in_shade {
    expect race.outcome() is none and race.snake.heat() == 0
  } else {
    expect race.outcome() == :scorched
  }
}

test "taps are tallied by their timing, apart from one that ends a rest in the shade" {
  var race = Race.new(Course.new([sand(500)]))
  race.stride(:short, 20)
  expect race.tally.rhythm() is none
  for swing in [4, 5, 6, 7, 8, 20, 6] { race.stride(:short, swing) }
  expect race.tally == Tally { early: 1, on_beat: 3, late: 2 }
  expect race.tally.rhythm() == 50
}

test "a first tap with none after it leaves the snake safe in the shade" {
  var race = Race.new(Course.new([scorching(50)]))
  race.stride(each(Contact.all), 300)
  expect race.snake.heat() == 0 and not race.is_lying_in_sun()
}

test "a snake is lying in the sun even if only its tail is" {
  var race = Race.new(Course.new([sand(50)]))
  race.stride(:short, 6)
  race.stride(:short, 50)
  expect race.is_head_in_shade() and race.is_lying_in_sun()
}

test "a resting snake is warned exactly while some of it is heating up" {
  var race = Race.new(Course.new([sand(each(1..30)), shade(200)]))
  for swing in [6, 6, 6, 14] { race.stride(:short, swing) }
  for _ in 0..30 {
    before = race.snake.segments
    race.tick(none)
    heats = race.snake.segments.map(segment => segment.heat)
    is_heating = List.filled_by(24, i => heats[i] > before[i].heat).has(true)
    expect race.is_lying_in_sun() == is_heating
  }
}

test "a race's trail shows its missed beats and its slides" {
  (swing, slope, worst) = each(
    (6, 0, Quality.clean),
    (3, 0, Quality.off_beat),
    (9, 0, Quality.off_beat),
    (6, 10, Quality.skid),
    (6, -10, Quality.skid),
  )

  var race = Race.new(Course.new([sand(500, slope)]))
  for _ in 0..10 { race.stride(:short, swing) }
  qualities =
    Quality.all.filter(quality => race.trail.marks.any((_, mark) => mark.quality == quality))
  expect qualities == if worst is :clean { [Quality.clean] } else { [:clean, worst] }
}

data Stride { contact: Contact, swing: SwingTicks }

type SwingTicks = Int where 0 <= it <= 20

// This works out each tick's grip and demand from the spec's words, and watches what really moves.
test "whatever the taps, the snake slides only when it lacks grip" (
  strides: List<Stride>,
  slopes: [Slope; 4],
) {
  var race = Race.new(Course.new(slopes.map(slope => sand(15, slope))))
  for stride in strides {
    for tick in 0..stride.contact.ticks + stride.swing {
      if race.outcome() is not none { return }
      before = race.snake.segments
      Tally { slips, backslides, .. } = race.tally
      race.tick(if tick == 0 { stride.contact } else { none })
      after = race.snake.segments

      // Segment 1 always goes to where the head was, plus the slant, plus any slide.
      slide = after[1].position - before[0].position - slant
      planted = after.filter(segment => segment.is_planted)
      lacks_grip = planted.any(segment => {
        position = segment.position - slide
        0 <= position < 600 and slopes[position / 150].abs() > planted.size
      })

      expect after.size == 24 and planted.size > 0
      expect (slide != 0) == lacks_grip
      expect race.tally.slips == slips + if lacks_grip { 1 } else { 0 }
      expect race.tally.backslides == backslides + if slide < 0 { 1 } else { 0 }
    }
  }
}
