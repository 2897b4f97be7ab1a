// For tests that look at the colors of what's drawn.
import colors { ColorSupport }
import extra/tui { Color, Frame, Run, Style }
import ./trail { Quality }

pub const supports: [ColorSupport; 3] = [:ansi16, :ansi256, :true_color]

// Those that have a brown.
pub const rich_supports: [ColorSupport; 2] = [:ansi256, :true_color]

pub data Cell { glyph: Char, color: Color, background: Color }

// Returns the frame's cells, by row and then by column.
pub fn cells(frame: Frame) -> List<List<Cell>> {
  frame.runs().map(runs => runs.flat_map(run => run.text.char_list().map(glyph => {
    Cell { glyph, color: run.style.color, background: run.style.background }
  })))
}

// Returns the color of a pixel, where there are two to a cell.
pub fn pixel(screen: [List<Cell>], x: Int, y: Int) -> Color {
  cell = screen[y / 2][x]
  is_ink = cell.glyph == '█' or cell.glyph == if y % 2 == 0 { '▀' } else { '▄' }
  if is_ink { cell.color } else { cell.background }
}

// Returns the color that's sent to a terminal that has only these.
pub fn rounded(color: Color, support: ColorSupport) -> Color {
  Cell { glyph: ' ', color, background: color }.rounded(support).color
}

// Returns the cell as it's shown by a terminal that has only these colors.
pub fn Cell.rounded(self, support: ColorSupport) -> Cell {
  run = Run { text: "x", style: Style { color: @color, background: @background } }
  sent = tui.format_runs([run], support)
  (codes, _) = sent.trim_prefix("\x1b[").cut('m')
  style = Style {}.after_codes(codes)
  Cell { ..self, color: style.color, background: style.background }
}

// The colors that the player is told to look for.
pub type Hue = brown | purple | red | bright_green

// Returns what a person would call a color. It doesn't use the palette, so as to check that too.
pub fn hue(color: Color) -> Hue? {
  match color {
    :red | :numbered(9) => return :red
    :green | :numbered(10) => return :bright_green
    :magenta | :numbered(13) => return :purple
    else => {}
  }

  :rgb(r, g, b) = color else return none
  (red, green, blue) = (Int(r), Int(g), Int(b))
  if green > red + 100 and green > blue + 50 { return :bright_green }
  if red > green and blue > green + 15 { return :purple }
  if red > green + 80 and green < blue + 40 { return :red }
  if red > green > blue { :brown } else { none }
}

// Of 16 colors, none is a brown that would show on sand.
pub fn hue_in_16(quality: Quality) -> Hue? {
  match quality {
    :clean => none
    :off_beat => :purple
    :skid => :red
  }
}

// Whether either of its colors could be taken for the head on the beat.
pub fn has_bright_green(cell: Cell) -> Bool {
  hue(cell.color) == :bright_green or hue(cell.background) == :bright_green
}

// The 16 colors, as xterm shows them.
const ansi_colors: [(Int, Int, Int); 16] = [
  (0, 0, 0),
  (205, 0, 0),
  (0, 205, 0),
  (205, 205, 0),
  (0, 0, 238),
  (205, 0, 205),
  (0, 205, 205),
  (229, 229, 229),
  (127, 127, 127),
  (255, 0, 0),
  (0, 255, 0),
  (255, 255, 0),
  (92, 92, 255),
  (255, 0, 255),
  (0, 255, 255),
  (255, 255, 255),
]

// Returns the red, green and blue that a terminal with only these colors shows for `color`.
pub fn seen(color: Color, support: ColorSupport) -> colors.Color {
  (red, green, blue) = match rounded(color, support) {
    :rgb(r, g, b) => (Int(r), Int(g), Int(b))
    :numbered(number) => numbered_color(number)
    :black => ansi_colors[0]
    :red => ansi_colors[1]
    :green => ansi_colors[2]
    :yellow => ansi_colors[3]
    :blue => ansi_colors[4]
    :magenta => ansi_colors[5]
    :cyan => ansi_colors[6]
    :white => ansi_colors[7]
    :usual => panic("the game chooses every color")
  }

  colors.rgb(u8(red), u8(green), u8(blue))
}

fn numbered_color(number: Int) -> (Int, Int, Int) {
  if number < 16 { return ansi_colors[number] }
  if number >= 232 {
    gray = 8 + 10 * (number - 232)
    return (gray, gray, gray)
  }

  levels = [0, 95, 135, 175, 215, 255]
  (levels[(number - 16) / 36], levels[(number - 16) / 6 % 6], levels[(number - 16) % 6])
}

// Whether green is its strongest part, however dull or dark it is.
pub fn is_any_green(color: colors.Color) -> Bool {
  color.green() > color.red() and color.green() > color.blue()
}

// In olive and teal, green ties for the strongest part.
pub fn is_green_olive_or_teal(color: colors.Color) -> Bool {
  color.green() >= max(color.red(), color.blue()) and color.green() > min(color.red(), color.blue())
}

pub fn is_warm(color: colors.Color) -> Bool { color.red() > color.green() }

// Returns how different two colors look, where black and white are 100 apart.
pub fn difference(a: colors.Color, b: colors.Color) -> F64 {
  (from, to) = (a.to_oklab(), b.to_oklab())
  100.0 * ((from.0 - to.0).powi(2) + (from.1 - to.1).powi(2) + (from.2 - to.2).powi(2)).sqrt()
}

pub fn least_difference(these: [colors.Color], those: [colors.Color]) -> F64 {
  differences = these.flat_map(a => those.map(b => difference(a, b)))
  differences.min_by(amount => amount) else panic("there's nothing to compare")
}
