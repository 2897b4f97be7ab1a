// The player's fastest arrivals.
import ./crossings { Crossing }
import ./pace { Pace }
import ./race { Race }

// Each course has a separate best at each pace.
pub data Category { crossing: Crossing, pace: Pace }

pub type Bests { pub readonly races: Map<Category, Frozen<Race>> = Map() }
  // A best is always an arrival, on its own course.
  claim every category, best in @races {
    best.course == category.crossing.course() and best.outcome() == :arrived
  }

pub fn Bests.new() -> Bests { Bests {} }

pub fn Bests.put(edit self, category: Category, take best: Race) {
  proved require best.course == category.crossing.course() and best.outcome() == :arrived

  @races[category] = Frozen.of(best)
}
