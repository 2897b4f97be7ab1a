// The colors that the screens share.
import colors { ColorSupport }
import ./course { Ground, Surface }
import ./paint { Rgb, rgb }
import ./trail { Depth, Quality }

// A terminal rounds each color to the nearest that it has. Of 16, the nearest to brown is red, and
// a blend of two colors may be a third, so those terminals get flat colors of their own.
pub port Colors {
  has_only_16() readonly -> Bool
}

pub data TerminalColors { support: ColorSupport }

pub TerminalColors is Colors {
  fn has_only_16(self) -> Bool { @support is :ansi16 }
}

default Colors = TerminalColors { support: :true_color }

pub const black = rgb(0, 0, 0)
pub const white = rgb(255, 255, 255)

// A terminal with 256 colors rounds each part to a step of 40. So sand keeps its red more than 40
// above its green, or some slopes would turn olive.
pub const sand = rgb(234, 188, 118)

// For text and gauges, which stand on `panel`. Those that mean something keep their hue in 16
// colors.
pub const panel = rgb(30, 24, 28)
pub const text = rgb(240, 228, 204)
pub const faint = rgb(144, 137, 130)
pub const good = rgb(0, 204, 92)
pub const caution = rgb(255, 190, 50)
pub const bad = rgb(255, 84, 70)
pub const off_beat = rgb(220, 144, 255)

// The sun is ahead, so a climb is darker and a descent is brighter.
pub fn ground(place: Ground) -> Rgb {
  if Colors.has_only_16() { return flat_ground(place.surface) }
  base = match place.surface {
    :shade => rgb(128, 140, 168)
    :sand => sand
    :scorching => rgb(212, 118, 42)
  }

  if place.slope > 0 {
    base.toward(rgb(130, 84, 44), place.slope * 4)
  } else {
    base.toward(rgb(255, 244, 208), place.slope * -5)
  }
}

// Bright blue, bright yellow and yellow.
table flat_ground(surface: Surface) -> Rgb {
  :shade     => rgb(92, 92, 255)
  :sand      => rgb(255, 255, 85)
  :scorching => rgb(150, 130, 0)
}

// The ground beneath a trail in the results, where small dots have to show.
pub fn pale_ground(place: Ground) -> Rgb {
  if Colors.has_only_16() { ground(place) } else { ground(place).toward(white, 35) }
}

pub fn mark(quality: Quality) -> Rgb {
  if Colors.has_only_16() { return flat_mark(quality) }
  match quality {
    :clean => rgb(92, 54, 24)
    :off_beat => rgb(112, 56, 190)
    :skid => rgb(214, 24, 32)
  }
}

// Gray, magenta and red.
table flat_mark(quality: Quality) -> Rgb {
  :clean    => rgb(110, 110, 110)
  :off_beat => rgb(205, 0, 205)
  :skid     => rgb(205, 0, 0)
}

// How much of the ground's color a mark covers, in percent.
pub fn mark_strength(depth: Depth) -> Int {
  if Colors.has_only_16() { 100 } else { 38 + 7 * depth }
}

// For words about clean tracks, whose own color is too dark for the panel.
pub fn clean_text() -> Rgb {
  if Colors.has_only_16() { faint } else { sand }
}

// A pale blue, which is unlike any ground, any track and any part of the player's snake. Of 16
// colors, it's bright cyan.
pub fn ghost() -> Rgb {
  if Colors.has_only_16() { rgb(85, 255, 255) } else { rgb(135, 215, 255) }
}

// The bands on a lifted segment, which mustn't be taken for the green of the beat.
pub fn band() -> Rgb {
  if Colors.has_only_16() { rgb(190, 190, 190) } else { rgb(215, 186, 226) }
}

// Returns a lifted segment's color at this percent of full heat. It reddens by way of pink, since
// the straight way from pale to red passes through the colors of the sand.
pub fn flushed(pale: Rgb, heat: Int) -> Rgb {
  (pink, pink_heat, red) = (rgb(255, 130, 215), 40, rgb(255, 20, 30))
  if Colors.has_only_16() {
    return if heat < 50 { pale } else { red }
  }

  if heat < pink_heat { return pale.toward(pink, heat * 100 / pink_heat) }
  pink.toward(red, (heat - pink_heat) * 100 / (100 - pink_heat))
}
