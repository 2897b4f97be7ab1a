// The snake's body, and how it moves.
//
// The snake lies across its direction of travel, and each segment keeps to a lane of its own. In
// each tick, a segment does what the one before it did in the last tick, `slant` further on. So a
// patch stays where it was put while it passes down the body, along a slanted line.
import ./course { Course, Slope, column_at, steps_per_column }
import ./head { Contact, Flow, Head, flow_after }
import ./heat { Heat, heat_after, max_heat }

pub const segment_count = 24

// How far a planted segment is ahead of a planted one before it.
pub const slant = 7

// The snake starts deep enough in the shade that a first tap, with none after it, leaves it there.
const start = -26 * steps_per_column

pub data Segment {
  position: Int,
  is_planted: Bool = true,
  // Whether its patch began with a tap that missed the beat.
  is_off_beat: Bool = false,
  heat: Heat = 0,
}

// Each planted segment gives one unit of grip, and `slope` is the steepest beneath any of them. If
// a climb and a descent are equally steep, it's the one that's nearest the head.
pub data Footing { grip: Size, slope: Slope }

pub fn Footing.demand(self) -> Size { @slope.abs() }

pub fn Footing.is_slipping(self) -> Bool { @grip < @demand() }

// Returns how far the whole snake slides in a tick. It's never more than a column, so that a skid
// leaves an unbroken mark.
pub fn Footing.slide(self) -> Int {
  if not @is_slipping() { return 0 }
  speed = min(3 + 2 * (@demand() - @grip), steps_per_column)
  if @slope > 0 { -speed } else { speed }
}

// The slope that a segment had to hold, before it slid by `slide`. A lifted one holds nothing.
spec fn slope_held(segment: Segment, course: Course, slide: Int) -> Int {
  if segment.is_planted { course.ground_under(segment.position - slide).slope } else { 0 }
}

// Whether this segment held the steepest slope, and none nearer the head held one as steep.
spec fn is_first_steepest(segments: [Segment], at: Int, course: Course, slide: Int) -> Bool {
  0 <= at < segments.size and every i in 0..segments.size {
    steepness = slope_held(segments[i], course, slide).abs()
    steepest = slope_held(segments[at], course, slide).abs()
    if i < at { steepness < steepest } else { steepness <= steepest }
  }
}

fn footing_of(segments: [Segment], course: Course) -> Footing {
  claim result.grip == segments.count(segment => segment.is_planted)
  claim every segment in segments {
    if segment.is_planted {
      course.ground_under(segment.position).slope.abs() <= result.demand()
    }
  }

  claim result.slope == 0 or any segment in segments {
    segment.is_planted and course.ground_under(segment.position).slope == result.slope
  }

  claim every at in 0..segments.size {
    if is_first_steepest(segments, at, course, 0) {
      result.slope == slope_held(segments[at], course, 0)
    }
  }

  var slope: Slope = 0
  for segment in segments {
    beneath = course.ground_under(segment.position).slope
    if segment.is_planted and beneath.abs() > slope.abs() { slope = beneath }
  }

  Footing { grip: segments.count(segment => segment.is_planted), slope }
}

// The greater the lack of grip, the faster the slide, until it reaches a column a tick.
pub proof fn less_grip_slides_faster(a: Footing, b: Footing) {
  require a.is_slipping(), a.slope.abs() - a.grip > b.slope.abs() - b.grip

  claim a.slide().abs() > b.slide().abs() or a.slide().abs() == steps_per_column
  claim b.slide().abs() <= a.slide().abs() <= steps_per_column
}

pub type Snake {
  // The head comes first.
  pub readonly segments: List<Segment>,
  pub readonly head: Head = :resting,
  pub readonly flow: Flow = 0,
  // How it fared in the last tick.
  pub readonly footing: Footing = Footing { grip: segment_count, slope: 0 },
}
  claim @segments.size == segment_count
  // Some of the snake is always on the ground.
  claim @segments[if @head is :swinging(ticks) { ticks } else { 0 }].is_planted
  claim @segments[0].is_planted == @head.is_down()
  // A swing has lifted one segment for each of its ticks.
  claim if @head is :swinging(ticks) {
    every i in 0..ticks { not @segments[i].is_planted }
  }
  // Each patch lies along its slanted track.
  claim every i in 1..segment_count {
    if @segments[i - 1].is_planted and @segments[i].is_planted {
      @segments[i].position == @segments[i - 1].position + slant
    }
  }

pub fn Snake.new() -> Snake {
  Snake { segments: List.filled_by(segment_count, i => Segment { position: start + i * slant }) }
}

// The middle of the body moves far more evenly than the head does.
pub fn Snake.middle_column(self) -> Int {
  column_at(@segments.sum(segment => segment.position).floor_div(segment_count))
}

// The heat of its hottest segment.
pub fn Snake.heat(self) -> Heat {
  @segments.map(segment => segment.heat).max() else panic("a snake has segments")
}

pub fn Snake.is_scorched(self) -> Bool { @segments.any(segment => segment.heat == max_heat) }

// Moves the snake on by one tick.
pub fn Snake.step(edit self, course: Course, tap: Contact?) {
  // A tap plants the head, and each patch passes one segment down the body.
  claim if tap is not none { @segments[0].is_planted }
  claim every i in 1..segment_count { @segments[i].is_planted == (old @segments)[i - 1].is_planted }

  // It keeps to its slanted track, and remembers whether it missed the beat.
  claim every i in 1..segment_count {
    @segments[i].position == (old @segments)[i - 1].position + slant + @footing.slide()
      and @segments[i].is_off_beat == (old @segments)[i - 1].is_off_beat
  }

  // A patch misses the beat if its tap was early or late, or if it's a rest in the sun. The tap
  // that ends a rest has no beat to miss.
  claim @segments[0].is_off_beat
    == if tap is not none {
      old @head is not :resting and (old @head).timing() is not :on_beat
    } else if @head is :resting {
      course.ground_under((old @segments)[0].position).surface is not :shade
    } else {
      (old @segments)[0].is_off_beat
    }

  // With no tap, the head comes down only after 14 ticks in the air, and then it stays down.
  claim @head == (old @head).next(tap)
  claim if tap is none and not (old @segments)[0].is_planted {
    @segments[0].is_planted == every i in 0..14 { not (old @segments)[i].is_planted }
  }

  claim if tap is none and old @head is :resting { @segments[0].is_planted }

  // What's planted moves only by sliding.
  claim every i in 0..segment_count {
    if @segments[i].is_planted and (old @segments)[i].is_planted {
      @segments[i].position == (old @segments)[i].position + @footing.slide()
    }
  }

  // It slides exactly when a planted segment was put on a slope that's too steep for its grip.
  claim @footing.grip == @segments.count(segment => segment.is_planted)
  claim (@footing.slide() != 0) == any segment in @segments {
    segment.is_planted
      and course.ground_under(segment.position - @footing.slide()).slope.abs() > @footing.grip
  }

  // It never slides uphill.
  claim @footing.slide() == 0 or any segment in @segments {
    segment.is_planted
      and course.ground_under(segment.position - @footing.slide()).slope * @footing.slide() < 0
  }

  // Over a crest or a trough too, it's the steepest slope that it has to hold, and slides down.
  claim every at in 0..segment_count {
    if is_first_steepest(@segments, at, course, @footing.slide()) {
      slope = slope_held(@segments[at], course, @footing.slide())
      @footing.slope == slope
        and (@footing.slide() < 0) == (slope > @footing.grip)
        and (@footing.slide() > 0) == (-slope > @footing.grip)
    }
  }

  // A segment warms if it touches the ground in the sun, and otherwise cools.
  claim every i, segment in @segments {
    if segment.is_planted and course.ground_under(segment.position).surface is not :shade {
      segment.heat > (old @segments)[i].heat or segment.heat == max_heat
    } else {
      segment.heat < (old @segments)[i].heat or segment.heat == 0
    }
  }

  // How much depends on the ground where it ends up, and on a slide in either direction.
  claim every i, segment in @segments {
    surface = course.ground_under(segment.position).surface
    segment.heat
      == heat_after((old @segments)[i].heat, surface, segment.is_planted, @footing.slide() != 0)
  }

  // Only a tap, lying down or sliding backward changes the flow. Sliding forward doesn't.
  claim @flow
    == if @head is :resting or @footing.slide() < 0 {
      0
    } else if tap is none {
      old @flow
    } else if (old @head).timing() is :on_beat {
      min(old @flow + 1, 4)
    } else {
      max(old @flow - 2, 0)
    }

  head = @head.next(tap)
  flow = @flow_with(head, tap)
  front = Segment {
    position: @segments[0].position + head.speed(flow),
    is_planted: head.is_down(),
    is_off_beat: @is_off_beat_with(head, tap, course),
    heat: @segments[0].heat,
  }

  placed = passed_down(@segments, front)
  footing = footing_of(placed, course)
  slide = footing.slide()
  segments = placed.map(segment => segment.settled(course, slide))
  self = Snake { segments, head, flow: if slide < 0 { 0 } else { flow }, footing }
}

// The snake one tick later, for claims about the code that calls `step`.
pub spec fn Snake.stepped(self, course: Course, tap: Contact?) -> Snake {
  var next = self
  next.step(course, tap)
  next
}

fn Snake.flow_with(self, next: Head, tap: Contact?) -> Flow {
  if next is :resting { return 0 }
  if tap is none { @flow } else { flow_after(@flow, @head.timing()) }
}

// Lying down in the sun misses the beat. The tap that ends a rest has no beat to miss.
fn Snake.is_off_beat_with(self, next: Head, tap: Contact?, course: Course) -> Bool {
  if tap is not none {
    return @head is not :resting and @head.timing() is not :on_beat
  }

  if next is :resting {
    return course.ground_under(@segments[0].position).surface is not :shade
  }

  @segments[0].is_off_beat
}

// Returns the segment after it has slid, and then warmed or cooled where it ends up.
fn Segment.settled(self, course: Course, slide: Int) -> Segment {
  position = @position + slide
  surface = course.ground_under(position).surface
  Segment { ..self, position, heat: heat_after(@heat, surface, @is_planted, slide != 0) }
}

// Returns the body after `front` has taken the head's place. Each segment keeps its own heat.
fn passed_down(segments: [Segment], front: Segment) -> List<Segment> {
  List.filled_by(segments.size, i => {
    if i == 0 { return front }
    Segment {
      ..segments[i - 1],
      position: segments[i - 1].position + slant,
      heat: segments[i].heat,
    }
  })
}
