// For tests that look at the colors of what's drawn.
import colors { ColorSupport }
import extra/tui { Color, Frame, Run, Style }

pub data Cell { glyph: Char, color: Color, background: Color }

// Returns the frame's cells, by row and then by column.
pub fn cells(frame: Frame) -> List<List<Cell>> {
  frame.runs().map(runs => runs.flat_map(run => run.text.char_list().map(glyph => {
    Cell { glyph, color: run.style.color, background: run.style.background }
  })))
}

// Returns the cell as it's shown by a terminal that has only these colors.
pub fn Cell.rounded(self, support: ColorSupport) -> Cell {
  run = Run { text: "x", style: Style { color: @color, background: @background } }
  sent = tui.format_runs([run], support)
  (codes, _) = sent.trim_prefix("\x1b[").cut('m')
  style = Style {}.after_codes(codes)
  Cell { ..self, color: style.color, background: style.background }
}

// The colors that the player is told to look for.
pub type Hue = brown | purple | red | green

// Returns what a person would call a color. It doesn't use the palette, so as to check that too.
pub fn hue(color: Color) -> Hue? {
  match color {
    :red | :numbered(9) => return :red
    :green | :numbered(10) => return :green
    :magenta | :numbered(13) => return :purple
    else => {}
  }

  :rgb(r, g, b) = color else return none
  (red, green, blue) = (Int(r), Int(g), Int(b))
  if green > red + 100 and green > blue + 50 { return :green }
  if red > green and blue > green + 15 { return :purple }
  if red > green + 80 and green < blue + 40 { return :red }
  if red > green > blue { :brown } else { none }
}
