// The screen during a race.
import extra/tui { Frame }
import ./app { App }
import ./field
import ./gauges
import ./lettering { bold, faint, plain, seconds }
import ./palette
import ./skyline { Horizon, Marker }

const sky_top = 2

pub fn draw(edit frame: Frame, game: App) {
  gauges_top = frame.rows - 1 - gauges.rows
  field_top = gauges_top - 1 - field.rows
  left = field.left_edge(game.race.snake, frame.columns)
  focus = game.race.snake.middle_column()
  markers = [
    Marker { column: game.rival.column_after(game.race.ticks), glyph: '▽' },
    Marker { column: focus, glyph: '▼' },
  ]

  // The sky takes up whatever rows are spare.
  lettering.clear(edit frame)
  skyline.draw_progress(edit frame, 1, game.race.course, markers)
  horizon = Horizon { top: sky_top, rows: max(field_top - sky_top, 0), left, focus }
  horizon.draw(edit frame, game.race.course, markers)
  field.draw(edit frame, field_top, game.race)
  gauges.draw_hints(edit frame, gauges_top - 1, game.race.course, left)
  gauges.draw(edit frame, gauges_top, game.race)
  draw_heading(edit frame, game)
  lettering.put_keys(edit frame, [
    ("j", "short"),
    ("k", "medium"),
    ("l", "long"),
    ("p", "pause"),
    ("r", "restart"),
    ("q", "quit"),
  ])

  if notice(game) is some(message) {
    lettering.put_centered(edit frame, sky_top, [bold("  {message}  ", palette.caution)])
  }
}

fn draw_heading(edit frame: Frame, game: App) {
  frame.put_row(1, 0, [bold(game.crossing.title, palette.sand)])
  lettering.put_right(edit frame, 0, [
    bold(seconds(game.race.time())),
    faint("   rival ▽ "),
    plain(seconds(game.rival.race.time())),
  ])
}

fn notice(game: App) -> Str? {
  if game.stage is :paused { return "Paused. Tap to go on." }
  if game.race.ticks == 0 {
    return "Tap j to set off, then again each time the head turns green."
  }

  if game.race.outcome() is some(outcome) {
    return match outcome {
      :arrived => "Shade at last!"
      :scorched => "Scorched!"
    }
  }

  if game.race.is_lying_in_sun() { return "You're lying on hot sand. Tap!" }

  none
}
