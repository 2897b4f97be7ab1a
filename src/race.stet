// One crossing of a course, from shade to shade. It's moved on a tick at a time, and reads no
// clock.
import ./course { Course, column_at, needs_early_tap }
import ./head { Contact, Timing }
import ./heat { max_heat }
import ./snake { Snake, segment_count }
import ./trail { Spot, Trail, shows_touch, touches }

pub type Outcome = arrived | scorched

pub data Tally {
  // How the taps were timed.
  early: Size = 0,
  on_beat: Size = 0,
  late: Size = 0,
  // How many ticks were spent slipping, and how many of those lost ground.
  slips: Size = 0,
  backslides: Size = 0,
  // How many of those were down a slope that needs an early tap.
  steep_backslides: Size = 0,
}

pub fn Tally.taps(self) -> Int { @early + @on_beat + @late }

// The share of taps that were on the beat, in percent. It's none before there's one to judge.
pub fn Tally.rhythm(self) -> Int? {
  if @taps() == 0 { none } else { @on_beat * 100 / @taps() }
}

fn Tally.add(edit self, timing: Timing) {
  match timing {
    :early => @early += 1
    :on_beat => @on_beat += 1
    :late => @late += 1
  }
}

pub type Race {
  pub readonly course: Course,
  pub readonly snake: Snake = Snake.new(),
  pub readonly trail: Trail = Trail.new(),
  pub readonly ticks: Size = 0,
  pub readonly tally: Tally = Tally {},
  pub readonly last_timing: Timing? = none,
  // What was tapped in each tick, which is all that it takes to run the race again.
  pub readonly taps: List<Contact?> = [],
}
  claim @taps.size == @ticks and @snake == snake_after(@course, @taps)

// The snake after a tick for each of these taps.
pub spec fn snake_after(course: Course, taps: [Contact?]) -> Snake? {
  if taps.size == 0 { return Snake.new() }
  before = try snake_after(course, taps[..taps.size - 1])
  step_of(before, course, taps[taps.size - 1])
}

// A step could overflow, so a type's claim can only reach it through an ordinary function with an
// optional result.
fn step_of(before: Snake, course: Course, tap: Contact?) -> Snake? {
  var next = before
  next.step(course, tap)
  next
}

pub fn Race.new(take course: Course) -> Race {
  claim result.is_at_start()

  Race { course }
}

// The whole snake lies cold in the first shade, with no time, tracks or taps to its name.
pub spec fn Race.is_at_start(self) -> Bool {
  @ticks == 0
    and @trail.marks.is_empty()
    and @tally == Tally {}
    and @snake.head is :resting
    and @snake.flow == 0
    and every segment in @snake.segments {
      segment.is_planted and segment.heat == 0 and column_at(segment.position) < 0
    }
}

pub fn Race.head_column(self) -> Int { column_at(@snake.segments[0].position) }

pub fn Race.is_head_in_shade(self) -> Bool { @course.ground(@head_column()).surface is :shade }

// The tail lies well ahead of the head, so it can be in the sun while the head is not.
pub fn Race.is_lying_in_sun(self) -> Bool {
  @snake.head is :resting and @snake.segments.any(segment => {
    segment.is_planted and @course.ground_under(segment.position).surface is not :shade
  })
}

// Returns none while the race is still on.
pub fn Race.outcome(self) -> Outcome? {
  claim (result == :scorched) == any segment in @snake.segments { segment.heat >= max_heat }
  claim (result == :arrived) == every segment in @snake.segments {
    segment.heat < max_heat and column_at(segment.position) >= @course.length()
  }

  if @snake.is_scorched() { return :scorched }
  has_arrived = @snake.segments.all(segment => column_at(segment.position) >= @course.length())
  if has_arrived { :arrived } else { none }
}

// Returns how a tap would be timed now. There's no beat to miss after a rest in the shade.
fn Race.timing(self) -> Timing? {
  if @snake.head is :resting and @is_head_in_shade() { return none }
  @snake.head.timing()
}

spec fn one_if(happened: Bool) -> Int {
  if happened { 1 } else { 0 }
}

// The clock starts at the first tap, and stops when the race ends.
pub fn Race.tick(edit self, tap: Contact?) {
  spec is_on = (old self).outcome() is none and (old @ticks > 0 or tap is not none)
  claim if is_on { @ticks == old @ticks + 1 } else { identical(self, old self) }
  claim if is_on { @taps == old @taps + [tap] }
  claim if is_on and tap is not none { @snake.segments[0].is_planted }

  // The snake takes one step, with this tap, so all that's proved of a step holds in a race.
  claim if is_on { @snake == (old @snake).stepped(@course, tap) }
  claim identical(@course, old @course)

  // Only segments that touch the ground gain heat.
  claim every i in 0..segment_count {
    @snake.segments[i].is_planted or @snake.segments[i].heat <= (old @snake).segments[i].heat
  }

  // Only those leave tracks, and all of them do. A slide in either direction leaves a skid, and a
  // patch that missed the beat shows that.
  claim every spot: Spot {
    if is_on and touches(@snake.segments, spot) {
      shows_touch(
        @trail.marks.get(spot),
        (old @trail).marks.get(spot),
        is_off_beat: @snake.segments[spot.lane].is_off_beat,
        is_sliding: @snake.footing.slide() != 0,
      )
    } else {
      @trail.marks.get(spot) == (old @trail).marks.get(spot)
    }
  }

  // It slides exactly when a planted segment was put on a slope that demands more than the grip.
  claim if is_on {
    (@snake.footing.slide() != 0) == any segment in @snake.segments {
      segment.is_planted
        and @course.ground_under(segment.position - @snake.footing.slide()).slope.abs()
          > @snake.segments.count(other => other.is_planted)
    }
  }

  // Each tap is judged by the head as the player saw it, and tallied once. One that ends a rest in
  // the shade isn't judged.
  spec is_tapped = is_on and tap is not none
  spec is_judged = is_tapped and not (old @snake.head is :resting and (old self).is_head_in_shade())
  spec judged = if is_judged { some((old @snake).head.timing()) } else { none }
  claim @last_timing == if is_tapped { judged } else { old @last_timing }
  claim @tally.early == old @tally.early + one_if(judged == :early)
    and @tally.on_beat == old @tally.on_beat + one_if(judged == :on_beat)
    and @tally.late == old @tally.late + one_if(judged == :late)
    and @tally.slips == old @tally.slips + one_if(is_on and @snake.footing.slide() != 0)
    and @tally.backslides == old @tally.backslides + one_if(is_on and @snake.footing.slide() < 0)

  claim @tally.steep_backslides
    == old @tally.steep_backslides
      + one_if(is_on and @snake.footing.slide() < 0 and @snake.footing.slope >= 11)

  if @outcome() is not none or (@ticks == 0 and tap is none) { return }
  if tap is not none {
    @last_timing = @timing()
    if @last_timing is some(timing) { @tally.add(timing) }
  }

  @snake.step(@course, tap)
  is_slipping = @snake.footing.is_slipping()
  @trail.press(@snake.segments, is_slipping)
  if is_slipping { @tally.slips += 1 }
  if @snake.footing.slide() < 0 {
    @tally.backslides += 1
    if needs_early_tap(@snake.footing.slope) { @tally.steep_backslides += 1 }
  }

  @taps.push(tap)
  @ticks += 1
}

// The race one tick later, for claims about the code that calls `tick`.
pub spec fn Race.ticked(self, tap: Contact?) -> Race {
  var next = self
  next.tick(tap)
  next
}
