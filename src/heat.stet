// How a segment warms on the sand, and cools in the air or the shade.
import ./course { Surface }

// A segment that reaches this is scorched.
pub const max_heat = 1000

pub type Heat = Int where 0 <= it <= max_heat

const air_cooling = 3

// A segment that's dragged over the sand gains this too.
const friction = 6

// Returns a segment's heat after a tick on `surface` or above it.
pub fn heat_after(heat: Heat, surface: Surface, is_planted: Bool, is_sliding: Bool) -> Heat {
  change = if surface is :shade {
    surface.warmth
  } else if is_planted {
    surface.warmth + if is_sliding { friction } else { 0 }
  } else {
    -air_cooling
  }

  (heat + change).clamp(0, max_heat)
}

expect heat_after(100, :sand, is_planted: true, is_sliding: false) == 110
expect heat_after(100, :scorching, is_planted: true, is_sliding: false) == 117
expect heat_after(100, :sand, is_planted: true, is_sliding: true) == 116
expect heat_after(100, :scorching, is_planted: false, is_sliding: true) == 97
expect heat_after(100, :shade, each(true, false), each(true, false)) == 88
