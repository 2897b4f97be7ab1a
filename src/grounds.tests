// The kinds of ground that tests of colors try.
import ./course { Ground, Surface }
import ./crossings { Crossing }

// Every kind of ground, whether or not a course has it yet. Shade is always level.
pub fn every_ground() -> List<Ground> {
  var found: List<Ground> = [Ground { slope: 0, surface: :shade }]
  for surface in [Surface.sand, Surface.scorching] {
    for slope in -12..=12 { found.push(Ground { slope, surface }) }
  }

  found
}

// Those that some course has.
pub fn raced_grounds() -> List<Ground> {
  var found = List<Ground>()
  for course in Crossing.all.map(crossing => crossing.course()) {
    for column in 0..course.length() { found.push_unique(course.ground(column)) }
  }

  found
}
