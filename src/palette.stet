// The colors that the screens share.
import colors { ColorSupport }
import ./course { Ground, Surface }
import ./paint { Rgb, rgb }
import ./trail { Depth, Quality }

// A terminal rounds each color to the nearest that it has. Of 16, the nearest to brown is red, and
// a blend of two colors may be a third, so those terminals get flat colors of their own.
pub port Colors {
  has_only_16() readonly -> Bool
  has_only_256() readonly -> Bool
}

pub data TerminalColors { support: ColorSupport }

pub TerminalColors is Colors {
  fn has_only_16(self) -> Bool { @support is :ansi16 }
  fn has_only_256(self) -> Bool { @support is :ansi256 }
}

default Colors = TerminalColors { support: :true_color }

pub const black = rgb(0, 0, 0)
pub const white = rgb(255, 255, 255)

// What red, green and blue can each be, on a terminal with 256 colors.
const levels: [u8; 6] = [0, 95, 135, 175, 215, 255]

fn nearest_level(part: u8) -> Int {
  if part < 48 { 0 } else if part < 115 { 1 } else { (part - 35) / 40 }
}

// Returns what to draw for a color of the ground or a track, once it has been mixed. Rounding to
// 256 colors often makes green tie for the strongest part, which turns brown to olive and blue to
// teal. So this does the rounding, and keeps the stronger of red and blue above green.
pub fn fitted(color: Rgb) -> Rgb {
  if not Colors.has_only_256() { return color }
  var red = nearest_level(color.red), blue = nearest_level(color.blue)
  green = min(nearest_level(color.green), levels.size - 2)
  if color.red >= color.blue { red = max(red, green + 1) } else { blue = max(blue, green + 1) }
  rgb(levels[red], levels[green], levels[blue])
}

pub const sand = rgb(234, 188, 118)

// For text and gauges, which stand on `panel`. Those that mean something keep their hue in 16
// colors.
pub const panel = rgb(30, 24, 28)
pub const text = rgb(240, 228, 204)
pub const faint = rgb(144, 137, 130)
pub const good = rgb(0, 204, 92)
pub const caution = rgb(255, 190, 50)
pub const bad = rgb(255, 84, 70)
pub const off_beat = rgb(220, 144, 255)

// The sun is ahead, so a climb is darker and a descent is brighter.
pub fn ground(place: Ground) -> Rgb {
  if Colors.has_only_16() { return flat_ground(place.surface) }
  base = match place.surface {
    :shade => rgb(128, 140, 168)
    :sand => sand
    :scorching => rgb(212, 118, 42)
  }

  if place.slope > 0 {
    base.toward(rgb(130, 84, 44), place.slope * 4)
  } else {
    base.toward(rgb(255, 244, 208), place.slope * -5)
  }
}

// Bright blue, bright yellow and yellow.
table flat_ground(surface: Surface) -> Rgb {
  :shade     => rgb(92, 92, 255)
  :sand      => rgb(255, 255, 85)
  :scorching => rgb(150, 130, 0)
}

// The ground beneath a trail in the results, where small dots have to show.
pub fn pale_ground(place: Ground) -> Rgb {
  if Colors.has_only_16() { ground(place) } else { fitted(ground(place).toward(white, 35)) }
}

// A track in the results.
pub fn dot(quality: Quality) -> Rgb { fitted(mark(quality)) }

// A track in a race. The deeper it is, the less of the ground's color shows through.
pub fn track(beneath: Rgb, quality: Quality, depth: Depth) -> Rgb {
  if Colors.has_only_16() { return mark(quality) }
  fitted(beneath.toward(mark(quality), 38 + 7 * depth))
}

pub fn shadowed(color: Rgb) -> Rgb { fitted(color.toward(black, 30)) }

// Of 256 colors, the nearest to the usual green is a gray.
pub fn leaves() -> Rgb {
  if Colors.has_only_256() { rgb(0, 135, 0) } else { rgb(46, 120, 70) }
}

fn mark(quality: Quality) -> Rgb {
  if Colors.has_only_16() { return flat_mark(quality) }
  match quality {
    :clean => rgb(92, 54, 24)
    :off_beat => rgb(112, 56, 190)
    :skid => rgb(214, 24, 32)
  }
}

// Gray, magenta and red.
table flat_mark(quality: Quality) -> Rgb {
  :clean    => rgb(110, 110, 110)
  :off_beat => rgb(205, 0, 205)
  :skid     => rgb(205, 0, 0)
}

// For words about clean tracks, whose own color is too dark for the panel.
pub fn clean_text() -> Rgb {
  if Colors.has_only_16() { faint } else { sand }
}

// A pale blue, which is unlike any ground, any track and any part of the player's snake. Of 16
// colors, it's bright cyan.
pub fn ghost() -> Rgb {
  if Colors.has_only_16() { rgb(85, 255, 255) } else { rgb(135, 215, 255) }
}

// The bands on a lifted segment, which mustn't be taken for the green of the beat.
pub fn band() -> Rgb {
  if Colors.has_only_16() { rgb(190, 190, 190) } else { rgb(215, 186, 226) }
}

// Returns a lifted segment's color at this percent of full heat. It reddens by way of pink, since
// the straight way from pale to red passes through the colors of the sand.
pub fn flushed(pale: Rgb, heat: Int) -> Rgb {
  (pink, pink_heat, red) = (rgb(255, 130, 215), 40, rgb(255, 20, 30))
  if Colors.has_only_16() {
    return if heat < 50 { pale } else { red }
  }

  if heat < pink_heat { return pale.toward(pink, heat * 100 / pink_heat) }
  pink.toward(red, (heat - pink_heat) * 100 / (100 - pink_heat))
}
