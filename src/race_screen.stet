// The screen during a race.
import extra/tui { Frame, Run }
import ./app { App }
import ./field
import ./gauges
import ./lettering { bold, colored, faint, plain, seconds }
import ./palette { Colors }
import ./scene
import ./skyline { Marker }

const progress_row = 1
const sky_top = 2

pub fn draw(edit frame: Frame, game: App) {
  gauges_top = frame.rows - 1 - gauges.rows
  markers = markers_of(game)
  lettering.clear(edit frame)
  skyline.draw_progress(edit frame, progress_row, game.race.course, markers)
  scene.draw(edit frame, sky_top, gauges_top, game.race, markers, game.ghost?.snake)
  gauges.draw(edit frame, gauges_top, game.race)
  draw_heading(edit frame, game)
  draw_keys(edit frame, game)

  if notice(game) is some(message) {
    // With no sky, the snake's head is in the first row of the scene.
    row = if scene.sky_rows(sky_top, gauges_top) > 0 { sky_top } else { progress_row }
    lettering.put_centered(edit frame, row, bold("  {message}  ", palette.caution))
  }
}

// Where two meet, the later one hides the earlier.
fn markers_of(game: App) -> List<Marker> {
  var markers = List<Marker>()
  if game.ghost is some(ghost) {
    markers.push(Marker { column: ghost.snake.middle_column(), glyph: '○' })
  }

  markers.push(Marker { column: game.rival.column_after(game.race.ticks), glyph: '▽' })
  markers.push(Marker { column: game.race.snake.middle_column(), glyph: '▼' })
  markers
}

fn draw_heading(edit frame: Frame, game: App) {
  lettering.put_line(edit frame, 0, [
    bold("{game.crossing.title}  ", palette.sand),
    plain(game.pace.title),
  ])

  var times: List<Run> = [bold(seconds(game.pace.time(game.race.ticks)))]
  if game.ghost is some(ghost) {
    best_time = seconds(game.pace.time(ghost.best.ticks))
    times.extend([faint("   ghost ○ "), colored(best_time, Colors.scheme().ghost)])
  }

  times.extend([faint("   rival ▽ "), plain(seconds(game.pace.time(game.rival.race.ticks)))])
  lettering.put_right(edit frame, 0, times)
}

// There's no room for both the contacts and the band's mark, which is explained while it's in view.
fn draw_keys(edit frame: Frame, game: App) {
  left = field.left_edge(game.race.snake, frame.columns)
  var keys: List<(Str, Str)> = if gauges.hints_early_tap(game.race.course, left, frame.columns) {
    [gauges.early_tap_key]
  } else {
    [("j", "short"), ("k", "medium"), ("l", "long")]
  }

  keys.extend([("p", "pause"), ("r", "restart"), ("esc", "courses"), ("q", "quit")])
  lettering.put_keys(edit frame, keys)
}

fn notice(game: App) -> Str? {
  if game.stage is :paused {
    if game.mixes_paces() {
      return "Paused. Mixed paces can't be a best. ← → change the pace. Tap to go on."
    }

    return "Paused. ← → change the pace. Tap to go on."
  }

  if game.race.ticks == 0 {
    return "Tap j to set off, then again each time the head turns green."
  }

  if game.race.outcome() is some(outcome) {
    return match outcome {
      :arrived => "Shade at last!"
      :scorched => "Scorched!"
    }
  }

  if game.race.is_lying_in_sun() { return "You're lying on hot sand. Tap!" }

  none
}
