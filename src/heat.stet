// How a segment warms on the sand, and cools in the air or the shade.
import ./course { Surface }

// A segment that reaches this is scorched.
pub const max_heat = 1000

pub type Heat = Int where 0 <= it <= max_heat

const air_cooling = 3

// A segment that's dragged over the sand gains this too.
const friction = 6

// Returns a segment's heat after a tick on `surface` or above it.
pub fn heat_after(heat: Heat, surface: Surface, is_planted: Bool, is_sliding: Bool) -> Heat {
  change = if surface is :shade {
    surface.warmth
  } else if is_planted {
    surface.warmth + if is_sliding { friction } else { 0 }
  } else {
    -air_cooling
  }

  (heat + change).clamp(0, max_heat)
}

// Short of scorching it, sliding and rusty sand each heat a planted segment faster.
pub proof fn sliding_and_rust_heat_faster(heat: Heat, surface: Surface, is_sliding: Bool) {
  spec still = heat_after(heat, surface, is_planted: true, is_sliding: false)
  spec dragged = heat_after(heat, surface, is_planted: true, is_sliding: true)
  claim surface is :shade or dragged > still or dragged == max_heat

  spec on_sand = heat_after(heat, :sand, is_planted: true, is_sliding)
  spec on_rust = heat_after(heat, :scorching, is_planted: true, is_sliding)
  claim on_rust > on_sand or on_rust == max_heat
}

expect heat_after(100, :sand, is_planted: true, is_sliding: false) == 110
expect heat_after(100, :scorching, is_planted: true, is_sliding: false) == 117
expect heat_after(100, :sand, is_planted: true, is_sliding: true) == 116
expect heat_after(100, :scorching, is_planted: false, is_sliding: true) == 97
expect heat_after(100, :shade, each(true, false), each(true, false)) == 88
