// Draws the body from head to tail, with # for a planted segment.
fn pattern(snake: Snake) -> Text {
  snake.segments.map(segment => if segment.is_planted { "#" } else { "." }).join("")
}

// Taps, and then waits until the head has swung for `swing` ticks.
fn Snake.stride(edit self, contact: Contact, swing: Int) {
  @step(contact)
  for _ in 1..contact.ticks + swing { @step(none) }
}

// Returns how far the head gets in 300 ticks at a steady rhythm.
fn distance(contact: Contact, swing: Int) -> Int {
  var snake = Snake.new()
  for tick in 0..300 {
    snake.step(if tick % (contact.ticks + swing) == 0 { contact } else { none })
  }

  snake.segments[0].position - start
}

test "each contact makes a patch of its own length, which passes down the body" {
  var snake = Snake.new()
  snake.stride(:short, 3)
  snake.stride(:long, 2)
  snake.stride(:medium, 1)
  expect pattern(snake) == ".####..#######...#######"
  snake.stride(:short, 4)
  expect pattern(snake) == "....##.####..#######...#"
}

test "a snake that's left alone lies down, and goes no further" {
  var snake = Snake.new()
  snake.stride(:short, 14)
  expect pattern(snake) == "..............##########"
  for _ in 0..24 { snake.step(none) }
  expect pattern(snake) == "#".repeat(24)
  before = snake
  for _ in 0..50 { snake.step(none) }
  expect snake == before
}

test "a key that's held down gets nowhere" {
  var snake = Snake.new()
  for _ in 0..50 { snake.step(:short) }
  expect snake.segments[0].position == start
}

test "shorter contacts are faster" {
  expect distance(:short, 6) > distance(:medium, 6) > distance(:long, 6)
}

test "any tap on the beat is faster than any that's off it" {
  contact = each(Contact.all)
  expect distance(contact, each(5..=7)) > distance(contact, each(1, 2, 3, 4, 8, 9, 14, 20))
}

test "flow builds on the beat, drops at a miss, and is lost by lying down" {
  var snake = Snake.new(), flows = List<Int>()
  for swing in [5, 6, 7, 6, 6, 4, 8, 6, 6, 15] {
    snake.stride(:short, swing)
    flows.push(snake.flow)
  }

  expect flows == [0, 1, 2, 3, 4, 4, 2, 0, 1, 0]
}
