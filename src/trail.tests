import ./course { Course, sand }
import ./head { Contact }
import ./players { Player }

// Returns the trail of 120 ticks at a steady rhythm.
fn trail_of(contact: Contact, swing: Int, slope: course.Slope = 0) -> Trail {
  var trail = Trail.new()
  for body in Player.one_key(contact, swing).snakes(Course.new([sand(500, slope)]), 120) {
    trail.press(body.segments, body.footing.is_slipping())
  }

  trail
}

// Returns the marked columns of one lane, from left to right.
fn columns(trail: Trail, lane: Int) -> List<Int> {
  trail.marks.keys().filter(spot => spot.lane == lane).map(spot => spot.column).sorted()
}

fn mark_in_head_lane(trail: Trail, track: Size) -> Mark? {
  trail.marks.get(Spot { lane: 0, column: columns(trail, 0)[track] })
}

test "a steady rhythm leaves evenly spaced tracks, which slant forward from head to tail" {
  trail = trail_of(:medium, 6)
  expect columns(trail, 0)[4..9] == [11, 23, 35, 47, 59]
  expect columns(trail, 10)[4..9] == [18, 30, 42, 54, 66]
  expect columns(trail, 20)[4..9] == [25, 37, 49, 61, 73]
}

test "a mark is as deep as its contact was long" {
  contact = each(Contact.all)
  expect mark_in_head_lane(trail_of(contact, 6), 3)?.depth == contact.ticks
}

test "a mark shows whether its tap was on the beat, and whether it slipped" {
  expect mark_in_head_lane(trail_of(:short, 6), 5)?.quality == :clean
  expect mark_in_head_lane(trail_of(:short, each(4, 8)), 5)?.quality == :off_beat
  expect mark_in_head_lane(trail_of(:short, 6, -10), 8)?.quality == :skid
}

test "a clean contact doesn't hide an earlier skid" {
  expect deepened(Mark { depth: 1, quality: :skid }, :clean) == Mark { depth: 2, quality: :skid }
}
