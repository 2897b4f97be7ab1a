// The ground that a race crosses. A course runs from left to right, and changes only in that
// direction, so a column says all there is to know about a place.
import ./head { Contact }

// Positions are finer than the columns of a course, so that a slow slide still adds up.
pub const steps_per_column = 10

pub fn column_at(position: Int) -> Int { position.floor_div(steps_per_column) }

// How many planted segments it takes to hold on. It's positive uphill and negative downhill.
pub type Slope = Int where -12 <= it <= 12

// Returns the shortest contact that holds this slope, when it's tapped on the beat.
pub fn contact_for(slope: Slope) -> Contact {
  if slope.abs() <= 4 { :short } else if slope.abs() <= 8 { :medium } else { :long }
}

// Whether even a long contact holds this slope only if it's tapped early in the green.
pub fn needs_early_tap(slope: Slope) -> Bool { slope.abs() > 10 }

// `warmth` is the heat that a segment gains in each tick that it touches the surface.
pub table Surface | warmth: Int {
  shade           | -12
  sand            | 10
  scorching       | 17
}

pub data Ground { slope: Slope, surface: Surface }

const flat_shade = Ground { slope: 0, surface: :shade }

pub data Stretch { columns: Size, ground: Ground }

// All the ground between the shade where a race starts and the shade where it ends.
pub type Course {
  columns: List<Ground>,
  // The height at the start of each column, and then that of the far shade.
  heights: List<Int>,
}
  claim @heights.size == @columns.size + 1

pub fn Course.new(stretches: [Stretch]) -> Course {
  var columns = List<Ground>()
  for stretch in stretches { columns.grow_by(stretch.columns, stretch.ground) }
  var heights: List<Int> = [0]
  for column, ground in columns { heights.push(heights[column] + ground.slope) }
  Course { columns, heights }
}

// The first column of the far shade.
pub fn Course.length(self) -> Size { @columns.size }

// The shade at either end doesn't count.
pub fn Course.has_bush(self) -> Bool { @columns.any(ground => ground.surface is :shade) }

// The shade at either end goes on for ever.
pub fn Course.ground(self, column: Int) -> Ground {
  claim if column < 0 or column >= @length() { result == Ground { slope: 0, surface: :shade } }

  @columns.get(column) else flat_shade
}

// The shade at either end is level.
pub fn Course.height(self, column: Int) -> Int { @heights[column.clamp(0, @length())] }

pub fn Course.ground_under(self, position: Int) -> Ground { @ground(column_at(position)) }

pub fn sand(columns: Size, slope: Slope = 0) -> Stretch {
  Stretch { columns, ground: Ground { slope, surface: :sand } }
}

pub fn scorching(columns: Size, slope: Slope = 0) -> Stretch {
  Stretch { columns, ground: Ground { slope, surface: :scorching } }
}

pub fn shade(columns: Size) -> Stretch { Stretch { columns, ground: flat_shade } }
