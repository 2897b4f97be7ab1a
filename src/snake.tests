import ./course { contact_for, sand }
import ./players { Player, l_on_6 }

const flat = Course.new([])
const j_on_6 = Player.one_key(:short, 6)

// Draws the body from head to tail, with # for a planted segment.
fn pattern(snake: Snake) -> Text {
  snake.segments.map(segment => if segment.is_planted { "#" } else { "." }).join("")
}

// Taps, and then waits until the head has swung for `swing` ticks.
fn Snake.stride(edit self, contact: Contact, swing: Int) {
  @step(flat, contact)
  for _ in 1..contact.ticks + swing { @step(flat, none) }
}

fn distance(contact: Contact, swing: Int, slope: Slope = 0) -> Int {
  history = Player.one_key(contact, swing).snakes(Course.new([sand(2000, slope)]), 300)
  history[299].segments[0].position - start
}

fn slips(contact: Contact, swing: Int, slope: Slope) -> Bool {
  history = Player.one_key(contact, swing).snakes(Course.new([sand(2000, slope)]), 300)
  history.any(snake => snake.footing.is_slipping())
}

test "each contact makes a patch of its own length, which passes down the body" {
  var snake = Snake.new()
  snake.stride(:short, 3)
  snake.stride(:long, 2)
  snake.stride(:medium, 1)
  expect pattern(snake) == ".####..#######...#######"
  snake.stride(:short, 4)
  expect pattern(snake) == "....##.####..#######...#"
}

test "a snake that's left alone lies down, and goes no further" {
  var snake = Snake.new()
  snake.stride(:short, 14)
  expect pattern(snake) == "..............##########"
  for _ in 0..24 { snake.step(flat, none) }
  expect pattern(snake) == "#".repeat(24)
  before = snake
  for _ in 0..50 { snake.step(flat, none) }
  expect snake == before
}

test "a key that's held down gets nowhere" {
  var snake = Snake.new()
  for _ in 0..50 { snake.step(flat, :short) }
  expect snake.segments[0].position == start
}

test "shorter contacts are faster" {
  expect distance(:short, 6) > distance(:medium, 6) > distance(:long, 6)
}

test "any tap on the beat is faster than any that's off it" {
  contact = each(Contact.all)
  expect distance(contact, each(5..=7)) > distance(contact, each(1, 2, 3, 4, 8, 9, 14, 20))
}

test "flow builds on the beat, drops at a miss, and is lost by lying down" {
  var snake = Snake.new(), flows = List<Int>()
  for swing in [5, 6, 7, 6, 6, 4, 8, 6, 6, 15] {
    snake.stride(:short, swing)
    flows.push(snake.flow)
  }

  expect flows == [0, 1, 2, 3, 4, 4, 2, 0, 1, 0]
}

test "on the beat, short contacts hold a slope of 4, medium ones 8 and long ones 10" {
  (contact, slope) = each((Contact.short, 4), (Contact.medium, 8), (Contact.long, 10))
  direction = each(1, -1)
  expect not slips(contact, each(5..=7), slope * direction)
  expect slips(contact, 7, (slope + 1) * direction)
}

test "long contacts hold a slope of 12 if they're tapped early in the beat" {
  expect not slips(:long, each(5, 6), each(12, -12))
}

test "the hinted contact is the shortest that holds a slope on the beat" {
  slope = each(0..=10)
  expect Contact.all.first_where(contact => not slips(contact, 7, slope)) == contact_for(slope)
}

test "longer contacts are faster up a steep slope" {
  expect distance(:long, 6, 10) > distance(:medium, 6, 10) > distance(:short, 6, 10)
}

test "slipping goes forward down a slope" { expect distance(:short, 6, -10) > distance(:short, 6) }

test "a slope beneath only lifted segments demands nothing" {
  course = Course.new([sand(1, 12), sand(1, -3), sand(1, 2)])
  lifted = Segment { position: 0, is_planted: false }
  expect footing_of([lifted, Segment { position: 10 }, Segment { position: 20 }], course)
    == Footing { grip: 2, slope: -3 }
}

test "sliding back loses the flow" {
  history = j_on_6.snakes(Course.new([sand(100), sand(100, 10)]), 300)
  first_slip = history.find_where(snake => snake.footing.is_slipping()) else panic("no slip")
  expect history[first_slip - 1].flow == 4 and history[first_slip].flow == 0
}

test "longer contacts soak up more heat" {
  course = Course.new([sand(2000)])
  heats = Contact.all.map(contact => Player.one_key(contact, 6).snakes(course, 300)[150].heat())
  expect heats[0] < heats[1] < heats[2]
}

test "heat stays in the segment that gained it" {
  var snake = copy l_on_6.snakes(Course.new([sand(2000)]), 300)[100]
  before = snake
  snake.step(flat, none)
  expect snake.segments.map(segment => segment.heat)
    == before.segments.map(segment => max(segment.heat - 12, 0))
}

test "lying down misses the beat in the sun, but not in the shade" {
  dawdler = Player.one_key(:short, 30)
  expect dawdler.snakes(Course.new([sand(2000)]), 300)[280].segments[0].is_off_beat
  expect not dawdler.snakes(flat, 300)[280].segments[0].is_off_beat
}

test "a slide speeds up with each unit of grip that's lacking, to a column a tick" {
  direction = each(1, -1)
  expect [9, 8, 7, 6, 5, 4, 1].map(grip => Footing { grip, slope: -8 * direction }.slide())
    == [0, 0, 5, 7, 9, 10, 10].map(speed => speed * direction)
}

test "over a crest or a trough, the steeper side counts, or in a tie the one nearer the head" {
  (first, second, is_forward) = each(
    (9, -8, false),
    (8, -9, true),
    (-9, 8, true),
    (-8, 9, false),
    (8, -8, false),
    (-8, 8, true),
  )

  ridge = Course.new([sand(1, first), sand(1, second)])
  body = [Segment { position: 5 }, Segment { position: 5 + slant }]
  expect footing_of(body, ridge).slide().sign() == if is_forward { 1 } else { -1 }

  // It's the order along the body that breaks a tie, and not the order along the course.
  is_tie = first == -second
  expect (footing_of(body.reversed(), ridge).slide() > 0) == (is_forward != is_tie)
}

test "sliding forward keeps the flow" {
  history = j_on_6.snakes(Course.new([sand(100), sand(100, -10)]), 300)
  slides = history.filter(snake => snake.footing.slide() > 0)
  expect slides.size > 20 and slides.all(snake => snake.flow == 4)
}

test "a planted segment heats faster while the snake slides, in either direction" {
  (slope, gain) = each((0, 10), (10, 16), (-10, 16))
  history = j_on_6.snakes(Course.new([sand(60), sand(2000, slope)]), 300)
  (before, after) = (history[79].segments[0], history[80].segments[0])
  expect after.is_planted and after.heat - before.heat == gain
}
