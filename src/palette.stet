// The colors that the screens share. Every color that this module gives out is ready to draw.
import colors { ColorSupport }
import ./course { Ground, Surface }
import ./heat { max_heat }
import ./paint { Rgb, rgb }
import ./snake { Segment }
import ./trail { Mark, Quality }

pub const black = rgb(0, 0, 0)
pub const white = rgb(255, 255, 255)
pub const sand = rgb(234, 188, 118)

// For text and gauges, which stand on `panel`. Those that mean something keep their hue in 16
// colors.
pub const panel = rgb(30, 24, 28)
pub const text = rgb(240, 228, 204)
pub const faint = rgb(144, 137, 130)
pub const good = rgb(0, 204, 92)
pub const caution = rgb(255, 190, 50)
pub const bad = rgb(255, 84, 70)
pub const off_beat = rgb(220, 144, 255)

// The colors that depend on how many the terminal has, since it rounds each to the nearest of them.
// - `ghost` is a pale blue, unlike any ground, track or part of the snake. Of 16, it's bright cyan.
// - `stripe` is on a lifted segment, and mustn't be taken for the green of the beat.
// - `leaves` has its own green in 256 colors, where the nearest to the usual one is a gray.
// - `clean_text` is for words about clean tracks, whose own color is too dark for the panel.
pub table Scheme | ghost: Rgb         | stripe: Rgb        | leaves: Rgb      | clean_text: Rgb {
  only_16        | rgb(85, 255, 255)  | rgb(190, 190, 190) | rgb(46, 120, 70) | faint
  only_256       | rgb(135, 215, 255) | rgb(215, 186, 226) | rgb(0, 135, 0)   | sand
  all_colors     | rgb(135, 215, 255) | rgb(215, 186, 226) | rgb(46, 120, 70) | sand
}

table scheme_for(support: ColorSupport) -> Scheme {
  :ansi16                            => :only_16
  :ansi256                           => :only_256
  :true_color or :no_color or :plain => :all_colors
}

pub port Colors {
  scheme() readonly -> Scheme
}

pub data TerminalColors { support: ColorSupport }

pub TerminalColors is Colors {
  fn scheme(self) -> Scheme { scheme_for(@support) }
}

default Colors = TerminalColors { support: :true_color }

// Bare ground. Its texture is a dapple in the shade, and a ripple in the sun.
pub fn Scheme.bare(self, ground: Ground, is_textured: Bool = false) -> Rgb {
  @fitted(@unfitted_ground(ground, is_textured))
}

// The ground from the side, on the horizon.
pub fn Scheme.dune(self, ground: Ground) -> Rgb {
  @fitted(@unfitted_ground(ground).toward(rgb(80, 30, 10), 18))
}

// The ground beneath a trail in the results, where small dots have to show.
pub fn Scheme.pale(self, ground: Ground) -> Rgb {
  @fitted(@tinted(@unfitted_ground(ground), white, 35))
}

// A track in a race. The deeper it is, the less of the ground's color shows through.
pub fn Scheme.track(self, mark: Mark, ground: Ground, is_textured: Bool) -> Rgb {
  color = quality_color(self, mark.quality)
  if @is_flat() { return color }
  @fitted(@unfitted_ground(ground, is_textured).toward(color, 38 + 7 * mark.depth))
}

// A track in the results.
pub fn Scheme.dot(self, quality: Quality) -> Rgb { @fitted(quality_color(self, quality)) }

pub fn Scheme.shadowed(self, color: Rgb) -> Rgb { @fitted(color.toward(black, 30)) }

// Planted segments are dark and lifted ones are pale, and both redden with heat.
pub fn Scheme.skin(self, segment: Segment, lane: Int) -> Rgb {
  heat = segment.heat * 100 / max_heat
  if segment.is_planted { return rgb(34, 32, 40).toward(rgb(170, 0, 0), heat) }

  // Its stripes line up with the rows of cells.
  @flushed(if (lane + 1) / 2 % 2 == 0 { white } else { @stripe }, heat)
}

// Returns a lifted segment's color at this percent of full heat. It reddens by way of pink, since
// the straight way from pale to red passes through the colors of the sand.
fn Scheme.flushed(self, pale: Rgb, heat: Int) -> Rgb {
  (pink, pink_heat, red) = (rgb(255, 130, 215), 40, rgb(255, 20, 30))
  if @is_flat() {
    return if heat < 50 { pale } else { red }
  }

  if heat < pink_heat { return pale.toward(pink, heat * 100 / pink_heat) }
  pink.toward(red, (heat - pink_heat) * 100 / (100 - pink_heat))
}

// Of 16 colors, these are bright blue, bright yellow and yellow.
table surface_color(scheme: Scheme, surface: Surface) -> Rgb {
  :only_16 | :shade     => rgb(92, 92, 255)
  :only_16 | :sand      => rgb(255, 255, 85)
  :only_16 | :scorching => rgb(150, 130, 0)
  _        | :shade     => rgb(128, 140, 168)
  _        | :sand      => sand
  _        | :scorching => rgb(212, 118, 42)
}

// Of 16 colors, the nearest to brown is red, so there these are gray, magenta and red.
table quality_color(scheme: Scheme, quality: Quality) -> Rgb {
  :only_16 | :clean    => rgb(110, 110, 110)
  :only_16 | :off_beat => rgb(205, 0, 205)
  :only_16 | :skid     => rgb(205, 0, 0)
  _        | :clean    => rgb(92, 54, 24)
  _        | :off_beat => rgb(112, 56, 190)
  _        | :skid     => rgb(214, 24, 32)
}

// The sun is ahead, so a climb is darker and a descent is brighter.
fn Scheme.unfitted_ground(self, ground: Ground, is_textured: Bool = false) -> Rgb {
  base = surface_color(self, ground.surface)
  lit = if ground.slope > 0 {
    @tinted(base, rgb(130, 84, 44), ground.slope * 4)
  } else {
    @tinted(base, rgb(255, 244, 208), ground.slope * -5)
  }

  if not is_textured { return lit }
  if ground.surface is :shade { lit.toward(black, 14) } else { lit.toward(white, 10) }
}

// Of 16 colors, a blend of two may round to a third, so those terminals get flat colors.
fn Scheme.is_flat(self) -> Bool { self is :only_16 }

fn Scheme.tinted(self, color: Rgb, tint: Rgb, percent: Int) -> Rgb {
  if @is_flat() { color } else { color.toward(tint, percent) }
}

// This is the last step in mixing a color of the ground or a track. Rounding to 256 colors often
// makes green tie for the strongest part, which turns brown to olive and blue to teal. So this does
// the rounding, and keeps the stronger of red and blue above green.
fn Scheme.fitted(self, color: Rgb) -> Rgb {
  if self is not :only_256 { return color }
  var red = nearest_level(color.red), blue = nearest_level(color.blue)
  green = min(nearest_level(color.green), levels.size - 2)
  if color.red >= color.blue { red = max(red, green + 1) } else { blue = max(blue, green + 1) }
  rgb(levels[red], levels[green], levels[blue])
}

// What red, green and blue can each be, on a terminal with 256 colors.
const levels: [u8; 6] = [0, 95, 135, 175, 215, 255]

// Returns an index into `levels`. The halfway points between them are 48, rounded up, then 115, and
// then every 40.
fn nearest_level(part: u8) -> Int {
  if part < 48 { 0 } else if part < 115 { 1 } else { 2 + (part - 115) / 40 }
}
