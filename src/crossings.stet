// The courses that can be raced.
import ./course { Course, Stretch, sand, scorching, shade }

pub table Crossing | title: Str        | summary: Str {
  ripples          | "Morning Ripples" | "Easy sand. Find the beat."
  saddle           | "The Saddle"      | "Lengthen your contacts before each climb."
  pan              | "Ironstone Pan"   | "Rusty sand scorches. Barely touch it."
  wall             | "The Wall"        | "Climb, cool off under the bush, then slide."
  noon             | "High Noon"       | "All of it, with one bush to rest under."
}

// Returns the course that's this many places further down the list, which wraps around.
pub fn Crossing.after(self, places: Int) -> Crossing {
  Crossing.all[(Int(self) + places).floor_mod(Crossing.all.size)]
}

pub fn Crossing.course(self) -> Course { Course.new(stretches(self)) }

// A snake that lies down reaches 17 columns past its head, so shade has to be much wider than that.
fn stretches(crossing: Crossing) -> List<Stretch> {
  match crossing {
    :ripples => [
      sand(70),
      sand(40, 3),
      sand(10),
      sand(40, -3),
      sand(40),
      sand(12, 3),
      sand(36, 7),
      sand(12, 2),
      sand(60, -4),
      sand(20),
    ]
    :saddle => [
      sand(40),
      sand(12, 4),
      sand(50, 8),
      sand(12, 2),
      sand(50, -4),
      shade(42),
      sand(14, 6),
      sand(40, 10),
      sand(12, 2),
      sand(16, -4),
      sand(56, -8),
      sand(40, -3),
      sand(18),
    ]
    :pan => [
      sand(30),
      scorching(90),
      sand(12, 4),
      sand(30, 8),
      sand(12),
      sand(36, -4),
      shade(42),
      scorching(70),
      scorching(36, 7),
      scorching(14),
      scorching(50, -4),
      sand(20),
    ]
    :wall => [
      sand(30),
      sand(16, 4),
      sand(30, 8),
      sand(50, 10),
      sand(24, 12),
      sand(10, 3),
      shade(42),
      sand(16, 6),
      sand(34, 10),
      sand(10, 2),
      sand(20, -5),
      sand(70, -11),
      sand(30, -4),
      sand(20),
    ]
    :noon => [
      scorching(50),
      sand(12, 4),
      sand(40, 10),
      sand(10),
      sand(46, -8),
      scorching(40),
      scorching(30, 8),
      sand(12, 2),
      shade(42),
      sand(14, 6),
      sand(36, 12),
      sand(10, 2),
      scorching(50, -7),
      scorching(30),
      sand(26, 8),
      sand(40, -4),
      sand(10),
    ]
  }
}
