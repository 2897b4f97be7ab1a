// The sand from above, with the snake, its tracks and its ghost.
import extra/tui { Frame }
import ./course { Ground, column_at }
import ./paint { Picture, Rgb, rgb }
import ./palette { Colors, Scheme }
import ./race { Race }
import ./snake { Segment, Snake, segment_count }
import ./trail { Spot }

// Each lane is one pixel high, and there's a spare one above and below.
pub const rows = segment_count / 2 + 1

// Returns the column of the course that's at the left of the screen.
pub fn left_edge(body: Snake, width: Size) -> Int { body.middle_column() - width * 2 / 5 }

pub fn draw(edit frame: Frame, top: Int, current: Race, ghost: Snake? = none) {
  scheme = Colors.scheme()
  left = left_edge(current.snake, frame.columns)
  var picture = Picture.new(frame.columns, rows, (x, y) => {
    ground = current.course.ground(left + x)
    scheme.bare(ground, is_textured(ground, left + x, y / 2))
  })

  if ghost is some(body) { draw_ghost(edit picture, body, left, scheme.ghost) }
  for lane in 0..segment_count {
    for x in 0..picture.width {
      mark = current.trail.marks.get(Spot { lane, column: left + x }) else continue

      // A track takes its color from the sand, even where it hides the ghost.
      ground = current.course.ground(left + x)
      color = scheme.track(mark, ground, is_textured(ground, left + x, (lane + 1) / 2))
      picture.ink(x, lane + 1, color)
    }
  }

  draw_snake(edit picture, current.snake, left, scheme)
  picture.draw(edit frame, top)
}

// Ripples and dappled shade give the eye something to follow as the ground goes by.
fn is_textured(ground: Ground, column: Int, row: Int) -> Bool {
  if ground.surface is :shade {
    return (column * column * 7 + column * row * 13 + row * row * 29 + row).floor_mod(31) < 4
  }

  wave = [0, 1, 2, 2, 1, 0, -1, -1][(row + column.floor_div(23)).floor_mod(8)]
  (column + wave).floor_mod(9) == 0
}

fn draw_snake(edit picture: Picture, body: Snake, left: Int, scheme: Scheme) {
  // A lifted segment casts a shadow. Those go first, so that none falls on the snake.
  for lane, segment in body.segments {
    if segment.is_planted { continue }
    x = column_at(segment.position) - left
    for offset in 0..thickness(lane) {
      picture.recolor(x + offset - 2, lane + 2, color => scheme.shadowed(color))
    }
  }

  for lane, segment in body.segments {
    // The head lights up while a tap would be on the beat.
    color = if lane < 2 and body.head.timing() is :on_beat {
      palette.good
    } else {
      scheme.skin(segment, lane)
    }

    draw_segment(edit picture, segment, lane, left, color)
  }

  draw_horns(edit picture, body, left, rgb(48, 34, 22))
}

// It has the snake's shape in one flat color, and casts no shadow.
fn draw_ghost(edit picture: Picture, body: Snake, left: Int, color: Rgb) {
  for lane, segment in body.segments { draw_segment(edit picture, segment, lane, left, color) }
  draw_horns(edit picture, body, left, color)
}

fn draw_segment(edit picture: Picture, segment: Segment, lane: Int, left: Int, color: Rgb) {
  x = column_at(segment.position) - left - thickness(lane) / 2
  for offset in 0..thickness(lane) { picture.ink(x + offset, lane + 1, color) }
}

// The horns over its eyes.
fn draw_horns(edit picture: Picture, body: Snake, left: Int, color: Rgb) {
  head_x = column_at(body.segments[0].position) - left
  for side in [-2, 1] { picture.ink(head_x + side, 0, color) }
}

table thickness(lane: Int) -> Int {
  0..=1  => 4
  2      => 2
  3..=19 => 3
  else   => 2
}
