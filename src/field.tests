import ./course { sand }
import ./head { Contact }

fn race_after(ticks: Int, contact: Contact) -> Race {
  var current = Race.new(Course.new([sand(500)]))
  for tick in 0..ticks {
    current.tick(if tick % (contact.ticks + 6) == 0 { contact } else { none })
  }

  current
}

fn drawn(current: Race) -> List<Text> {
  var frame = Frame.new((80, rows))
  draw(edit frame, 0, current)
  frame.text().lines().map(line => "{line.trim_end()}")
}

test "the snake stays in view, with room to see ahead" {
  current = race_after(each(0, 5, 20, 100, 104), each(Contact.all))
  left = left_edge(current.snake, 80)
  expect current.snake.segments.all(segment => 12 < column_at(segment.position) - left < 52)
}

test "the snake is drawn with its tracks behind it, and clean sand ahead" {
  expect drawn(race_after(106, :medium))[3..8] == [
    " ▀▄          ▀▄          ▀▄         ▀▀▀▄",
    "  ▀▄          ▀▄          ▀▄      ▄▄█▀▀",
    "    █           █           █ ▄▄█▀▀",
    "     ▀▄          ▀▄          ▀▀▀",
    "       █           █          ███",
  ]
}
