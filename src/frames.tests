// For tests that look at the colors of what's drawn.
import colors { ColorSupport }
import extra/tui { Color, Frame, Run, Style }

pub data Cell { glyph: Char, color: Color, background: Color }

// Returns the frame's cells, by row and then by column.
pub fn cells(frame: Frame) -> List<List<Cell>> {
  frame.runs().map(runs => runs.flat_map(run => run.text.char_list().map(glyph => {
    Cell { glyph, color: run.style.color, background: run.style.background }
  })))
}

// Returns the cell as it's shown by a terminal that has only these colors.
pub fn Cell.rounded(self, support: ColorSupport) -> Cell {
  run = Run { text: "x", style: Style { color: @color, background: @background } }
  sent = tui.format_runs([run], support)
  (codes, _) = sent.trim_prefix("\x1b[").cut('m')
  style = Style {}.after_codes(codes)
  Cell { ..self, color: style.color, background: style.background }
}

// The colors that the player is told to look for.
pub type Hue = brown | purple | red | green

// Returns what a person would call a color. It doesn't use the palette, so as to check that too.
pub fn hue(color: Color) -> Hue? {
  match color {
    :red | :numbered(9) => return :red
    :green | :numbered(10) => return :green
    :magenta | :numbered(13) => return :purple
    else => {}
  }

  :rgb(r, g, b) = color else return none
  (red, green, blue) = (Int(r), Int(g), Int(b))
  if green > red + 100 and green > blue + 50 { return :green }
  if red > green and blue > green + 15 { return :purple }
  if red > green + 80 and green < blue + 40 { return :red }
  if red > green > blue { :brown } else { none }
}

// The 16 colors, as xterm shows them.
const ansi_colors: [(Int, Int, Int); 16] = [
  (0, 0, 0),
  (205, 0, 0),
  (0, 205, 0),
  (205, 205, 0),
  (0, 0, 238),
  (205, 0, 205),
  (0, 205, 205),
  (229, 229, 229),
  (127, 127, 127),
  (255, 0, 0),
  (0, 255, 0),
  (255, 255, 0),
  (92, 92, 255),
  (255, 0, 255),
  (0, 255, 255),
  (255, 255, 255),
]

// Returns the red, green and blue that a terminal with only these colors shows for `color`.
pub fn seen(color: Color, support: ColorSupport) -> colors.Color {
  (red, green, blue) = match Cell { glyph: ' ', color, background: color }.rounded(support).color {
    :rgb(r, g, b) => (Int(r), Int(g), Int(b))
    :numbered(number) => numbered_color(number)
    :black => ansi_colors[0]
    :red => ansi_colors[1]
    :green => ansi_colors[2]
    :yellow => ansi_colors[3]
    :blue => ansi_colors[4]
    :magenta => ansi_colors[5]
    :cyan => ansi_colors[6]
    :white => ansi_colors[7]
    :usual => panic("the game chooses every color")
  }

  colors.rgb(u8(red), u8(green), u8(blue))
}

fn numbered_color(number: Int) -> (Int, Int, Int) {
  if number < 16 { return ansi_colors[number] }
  if number >= 232 {
    gray = 8 + 10 * (number - 232)
    return (gray, gray, gray)
  }

  levels = [0, 95, 135, 175, 215, 255]
  (levels[(number - 16) / 36], levels[(number - 16) / 6 % 6], levels[(number - 16) % 6])
}

// This is stricter than `hue`, and finds even a dull or a dark green.
pub fn is_greenish(color: colors.Color) -> Bool {
  color.green() > color.red() and color.green() > color.blue()
}

// This is stricter still, and also finds olive and teal, in which green ties for the most.
pub fn leans_green(color: colors.Color) -> Bool {
  color.green() >= max(color.red(), color.blue()) and color.green() > min(color.red(), color.blue())
}

// Returns how different two colors look, where black and white are 100 apart.
pub fn difference(a: colors.Color, b: colors.Color) -> F64 {
  (from, to) = (a.to_oklab(), b.to_oklab())
  100.0 * ((from.0 - to.0).powi(2) + (from.1 - to.1).powi(2) + (from.2 - to.2).powi(2)).sqrt()
}

pub fn least_difference(these: [colors.Color], those: [colors.Color]) -> F64 {
  differences = these.flat_map(a => those.map(b => difference(a, b)))
  differences.min_by(amount => amount) else panic("there's nothing to compare")
}
