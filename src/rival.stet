// The snake to beat. It plays by the same rules as the player, with a perfect but cautious rhythm:
// it taps at the end of the beat, grips downhill as well as up, and rests in the shade when hot.
import ./course { Course, Slope, contact_for, needs_early_tap }
import ./head { Contact, beat_end }
import ./race { Race }

// A patch takes a couple of strides to pass down the body, so grip has to be built in advance.
const look_behind = 4
const look_ahead = 18

const hot_enough_to_rest = 400
const cool_enough_to_go = 100

// Returns the steepest slope near the head.
pub fn coming_slope(race: Race) -> Slope {
  column = race.head_column()
  var steepest: Slope = 0
  for near in column - look_behind..=column + look_ahead {
    slope = race.course.ground(near).slope
    if slope.abs() > steepest.abs() { steepest = slope }
  }

  steepest
}

// Returns what the rival would tap in this tick.
pub fn tap(race: Race) -> Contact? {
  slope = coming_slope(race)
  is_due = match race.snake.head {
    :planted(_) => false
    :resting => not race.is_head_in_shade() or race.snake.heat() <= cool_enough_to_go

    // The steepest slopes need a quicker rhythm, as well as long contacts.
    :swinging(ticks) => {
      ticks >= (if needs_early_tap(slope) { beat_end - 1 } else { beat_end })
        and not (race.is_head_in_shade() and race.snake.heat() >= hot_enough_to_rest)
    }
  }

  if is_due { contact_for(slope) } else { none }
}

// A race that the rival has run, and the column that its middle had reached after each tick.
pub type Run { pub readonly race: Race, columns: List<Int> }

pub fn Run.new(take course: Course) -> Run {
  var race = Race.new(course)
  var columns: List<Int> = [race.snake.middle_column()]
  while race.outcome() is none {
    race.tick(tap(race))
    columns.push(race.snake.middle_column())
  }

  Run { race, columns }
}

// It stays where it finished.
pub fn Run.column_after(self, ticks: Size) -> Int {
  @columns.get(ticks) else @race.snake.middle_column()
}
