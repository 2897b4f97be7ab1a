// Colors, and pictures that have two square pixels to a cell.
import extra/tui { Color, Frame, Style }

pub data Rgb { red: u8, green: u8, blue: u8 }

pub fn rgb(red: u8, green: u8, blue: u8) -> Rgb { Rgb { red, green, blue } }

pub fn Rgb.color(self) -> Color { :rgb(@red, @green, @blue) }

pub fn Rgb.on(self, background: Rgb) -> Style {
  Style { color: @color(), background: background.color() }
}

// Returns the color that's `percent` of the way to `other`.
pub fn Rgb.toward(self, other: Rgb, percent: Int) -> Rgb {
  require 0 <= percent <= 100

  Rgb {
    red: mix(@red, other.red, percent),
    green: mix(@green, other.green, percent),
    blue: mix(@blue, other.blue, percent),
  }
}

fn Rgb.is_near(self, other: Rgb) -> Bool {
  (Int(@red) - other.red).abs()
      + (Int(@green) - other.green).abs()
      + (Int(@blue) - other.blue).abs()
    < 30
}

fn mix(from: Int, to: Int, percent: Int) -> u8 { u8(from + (to - from) * percent / 100) }

// Ink is drawn as a block and paper as a background, so the ink still shows without color.
data Pixel { color: Rgb, is_ink: Bool }

pub type Picture { pub readonly width: Size, pub readonly height: Size, pixels: List<Pixel> }

// Returns a picture that fills `rows` rows, where `paper` gives the color at each x and y.
pub fn Picture.new(width: Size, rows: Size, paper: fn(Int, Int) -> Rgb) -> Picture {
  height = rows * 2
  pixels = List.filled_by(width * height, i => {
    Pixel { color: paper(i % width, i / width), is_ink: false }
  })

  Picture { width, height, pixels }
}

fn Picture.index(self, x: Int, y: Int) -> Int? {
  if 0 <= x < @width and 0 <= y < @height { y * @width + x } else { none }
}

// This and the other ways to draw leave out what's beyond the edge.
pub fn Picture.ink(edit self, x: Int, y: Int, color: Rgb) {
  at = @index(x, y) else return
  @pixels[at] = Pixel { color, is_ink: true }
}

pub fn Picture.recolor(edit self, x: Int, y: Int, change: fn(Rgb) -> Rgb) {
  at = @index(x, y) else return
  @pixels[at].color = change(@pixels[at].color)
}

pub fn Picture.draw(self, edit frame: Frame, top: Int) {
  for row in 0..@height / 2 {
    for x in 0..@width {
      upper = @pixels[2 * row * @width + x]
      lower = @pixels[(2 * row + 1) * @width + x]
      (glyph, style) = cell(upper, lower)
      frame.put(x, top + row, glyph, style)
    }
  }
}

fn cell(upper: Pixel, lower: Pixel) -> (Str, Style) {
  blend = upper.color.toward(lower.color, 50)
  if upper.is_ink and lower.is_ink and upper.color.is_near(lower.color) {
    return ("█", blend.on(blend))
  }

  if upper.is_ink { return ("▀", upper.color.on(lower.color)) }
  if lower.is_ink { return ("▄", lower.color.on(upper.color)) }
  (" ", blend.on(blend))
}

// Returns the glyph for a cell that's filled from below to this many eighths.
pub fn rising_block(eighths: Int) -> Str {
  [" ", "▁", "▂", "▃", "▄", "▅", "▆", "▇", "█"][eighths.clamp(0, 8)]
}

expect rgb(0, 200, 50).toward(rgb(100, 100, 50), 25) == rgb(25, 175, 50)

test "ink shows as blocks, and is cut off at the edges" {
  var picture = Picture.new(4, 1, (_, _) => rgb(9, 9, 9)), frame = Frame.new((4, 1))
  for (x, y) in [(0, 0), (1, 1), (3, 0), (3, 1), (4, 0), (-1, 1), (2, 2), (2, -1)] {
    picture.ink(x, y, rgb(0, 0, 0))
  }

  picture.recolor(2, 0, _ => rgb(0, 0, 0))
  picture.draw(edit frame, 0)
  expect frame.text().trim_end() == "▀▄ █"
}
