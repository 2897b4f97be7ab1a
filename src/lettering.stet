// Lines of colored text, on the dark panel that's behind every screen.
import extra/tui { Frame, Run }
import ./paint { Rgb }
import ./palette

pub fn colored(text: Str, color: Rgb) -> Run { Run { text, style: color.on(palette.panel) } }

pub fn plain(text: Str) -> Run { colored(text, palette.text) }

pub fn faint(text: Str) -> Run { colored(text, palette.faint) }

pub fn bold(text: Str, color: Rgb = palette.text) -> Run {
  Run { text, style: tui.Style { ..color.on(palette.panel), bold: true } }
}

pub fn clear(edit frame: Frame) {
  for row in 0..frame.rows { clear_row(edit frame, row) }
}

fn clear_row(edit frame: Frame, row: Int) {
  frame.put(0, row, " ".repeat(frame.columns), palette.text.on(palette.panel))
}

// Takes the whole row, so where a terminal is too short for two lines, the later one replaces the
// earlier.
pub fn put_line(edit frame: Frame, row: Int, runs: [Run]) {
  clear_row(edit frame, row)
  frame.put_row(1, row, runs)
}

pub fn put_right(edit frame: Frame, row: Int, runs: [Run]) {
  frame.put_row(frame.columns - 1 - tui.row_width(runs), row, runs)
}

pub fn put_centered(edit frame: Frame, row: Int, run: Run) {
  frame.put((frame.columns - run.text.char_count()) / 2, row, run.text, run.style)
}

// Lists keys and what they do, on the last row.
pub fn put_keys(edit frame: Frame, keys: [(Str, Str)]) {
  var runs = List<Run>()
  for (key, action) in keys { runs.extend([bold(key), faint(" {action}   ")]) }
  put_line(edit frame, frame.rows - 1, runs)
}

pub fn seconds(time: Duration) -> Text { "{time.float_seconds().to_fixed(2)}s" }

expect seconds(20_860ms) == "20.86s" and seconds(0s) == "0.00s"
