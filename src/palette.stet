// The colors that the screens share.
import ./course { Ground }
import ./paint { Rgb, rgb }
import ./trail { Quality }

pub const black = rgb(0, 0, 0)
pub const white = rgb(255, 255, 255)

// A terminal with 256 colors rounds each part to a step of 40. So sand keeps its red more than 40
// above its green, or some slopes would turn olive.
pub const sand = rgb(234, 188, 118)

// For text and gauges, which stand on `panel`.
pub const panel = rgb(30, 24, 28)
pub const text = rgb(240, 228, 204)
pub const faint = rgb(150, 136, 124)
pub const good = rgb(0, 214, 140)
pub const caution = rgb(255, 190, 50)
pub const bad = rgb(255, 84, 70)
pub const off_beat = rgb(190, 150, 255)

// The sun is ahead, so a climb is darker and a descent is brighter.
pub fn ground(place: Ground) -> Rgb {
  base = match place.surface {
    :shade => rgb(128, 140, 168)
    :sand => sand
    :scorching => rgb(212, 118, 42)
  }

  if place.slope > 0 {
    base.toward(rgb(130, 84, 44), place.slope * 4)
  } else {
    base.toward(rgb(255, 244, 208), place.slope * -5)
  }
}

pub fn mark(quality: Quality) -> Rgb {
  match quality {
    :clean => rgb(92, 54, 24)
    :off_beat => rgb(112, 56, 190)
    :skid => rgb(214, 24, 32)
  }
}
