// The screen after a race, which lays out its trail beside the player's best and the rival's.
import extra/tui { Frame, Run }
import ./advice
import ./app { App }
import ./lettering { bold, colored, faint, plain, seconds }
import ./pace { Pace }
import ./palette { Colors }
import ./race { Race }
import ./skyline
import ./strip

const overview_top = 1
const max_overview_rows = 3

// For the legend, the advice and the keys.
const max_footer_rows = 3

pub fn draw(edit frame: Frame, game: App) {
  var names: List<Str> = ["This run"], races: List<Race> = [game.race]
  if game.best(game.crossing) is some(best) {
    names.push(if game.is_new_best() { "Old best" } else { "Your best" })
    races.push(best.value)
  }

  names.push("Rival")
  races.push(game.rival.race)

  // A row for each trail and one for its caption come first, then the footer, and then the dunes.
  spare = frame.rows - overview_top - 2 * races.size
  footer_rows = spare.clamp(0, max_footer_rows)
  overview_rows = (spare - footer_rows).clamp(0, max_overview_rows)
  strips_top = overview_top + overview_rows

  // The trails grow into what's left, less a gap above the footer. One that was too tall for its
  // width would lose its slant.
  room = (frame.rows - strips_top - footer_rows - 1) / races.size
  rows = min(room - 1, frame.columns / 20).clamp(1, 6)
  pitch = rows + if room > rows + 1 { 2 } else { 1 }
  span = strip.span_of(races)

  lettering.clear(edit frame)
  lettering.put_line(edit frame, 0, [
    bold("{game.crossing.title}  ", palette.sand),
    plain("{game.pace.title}   "),
    headline(game),
  ])
  skyline.draw_overview(edit frame, overview_top, overview_rows, game.race.course, span)
  for place, shown in races {
    top = strips_top + (place + 1) * pitch - rows
    lettering.put_line(edit frame, top - 1, caption(names[place], shown, game.pace))
    strip.draw(edit frame, top, rows, shown, span)
  }

  draw_footer(edit frame, footer_rows, game)
}

// Draws as many of its lines as there are rows for, from the bottom up.
fn draw_footer(edit frame: Frame, rows: Size, game: App) {
  if rows >= 3 {
    lettering.put_line(edit frame, frame.rows - 3, legend())
    if game.race.outcome() == :arrived and game.mixes_paces() {
      reason = bold("Mixed paces, so not a best", palette.caution)
      lettering.put_right(edit frame, frame.rows - 3, [reason])
    }
  }

  if rows >= 2 {
    lettering.put_line(edit frame, frame.rows - 2, [plain(advice.after(game.race))])
  }

  if rows >= 1 {
    lettering.put_keys(edit frame, [
      ("r", "race again"),
      ("enter", "next course"),
      ("esc", "courses"),
      ("q", "quit"),
    ])

    if game.saving is :failed {
      lettering.put_right(edit frame, frame.rows - 1, [bold("Not saved", palette.bad)])
    }
  }
}

fn headline(game: App) -> Run {
  if game.race.outcome() == :scorched { return bold("Scorched before the shade.", palette.bad) }
  lead = game.pace.time(game.rival.race.ticks) - game.pace.time(game.race.ticks)
  record = if game.is_new_best() { " Your best yet!" } else { "" }
  if lead > 0s {
    return bold("You beat the rival by {seconds(lead)}.{record}", palette.good)
  }

  if lead == 0s { return bold("A dead heat.{record}", palette.caution) }
  bold("Safe, but {seconds(0s - lead)} behind the rival.{record}", palette.caution)
}

fn caption(name: Str, shown: Race, pace: Pace) -> List<Run> {
  tally = shown.tally
  time = if shown.outcome() == :arrived { seconds(pace.time(shown.ticks)) } else { "scorched" }
  rhythm = if tally.rhythm() is some(percent) { "{percent}%" } else { "-" }
  [
    bold(name.pad_end(11)),
    bold(time.pad_end(10), palette.sand),
    faint("rhythm "),
    plain(rhythm.pad_end(6)),
    faint("early "),
    plain("{tally.early}".pad_end(5)),
    faint("late "),
    plain("{tally.late}".pad_end(5)),
    faint("slipped "),
    plain(seconds(pace.time(tally.slips))),
  ]
}

fn legend() -> List<Run> {
  [
    colored("⠱⡀ on the beat   ", Colors.scheme().clean_text),
    colored("⠱⡀ off the beat   ", palette.off_beat),
    colored("⣷⡄ skid", palette.bad),
  ]
}
