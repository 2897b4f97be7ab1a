// The screen after a race, which lays out its trail beside the player's best and the rival's.
import extra/tui { Frame, Run }
import ./advice
import ./app { App }
import ./lettering { bold, colored, faint, plain, seconds }
import ./pace { Pace }
import ./palette { Colors }
import ./race { Race }
import ./skyline
import ./strip

const overview_top = 1
const max_overview_rows = 3

// For the legend, the advice and the keys.
const max_footer_rows = 3

// A race whose trail is shown, and the name in its caption.
data Entry { name: Str, race: read Race }

// How the rows are shared out. `pitch` is how many there are from one trail to the next.
data Layout { overview_rows: Size, trail_rows: Size, pitch: Size, footer_rows: Size }

pub fn draw(edit frame: Frame, game: App) {
  entries = entries_of(game)
  layout = Layout.new(frame.columns, frame.rows, entries.size)
  span = strip.span_of(entries.map(entry => copy entry.race))

  lettering.clear(edit frame)
  lettering.put_line(edit frame, 0, [
    bold("{game.crossing.title}  ", palette.sand),
    plain("{game.pace.title}   "),
    headline(game),
  ])
  skyline.draw_overview(edit frame, overview_top, layout.overview_rows, game.race.course, span)
  for place, entry in entries {
    top = layout.trail_top(place)
    lettering.put_line(edit frame, top - 1, caption(entry.name, entry.race, game.pace))
    strip.draw(edit frame, top, layout.trail_rows, entry.race, span)
  }

  draw_footer(edit frame, layout.footer_rows, game)
}

fn entries_of(game: App) -> List<Entry> {
  var entries: List<Entry> = [Entry { name: "This run", race: game.race }]
  if game.best(game.crossing) is some(best) {
    name = if game.is_new_best() { "Old best" } else { "Your best" }
    entries.push(Entry { name, race: best.value })
  }

  entries.push(Entry { name: "Rival", race: game.rival.race })
  entries
}

fn Layout.new(columns: Size, rows: Size, trails: Size) -> Layout {
  // A row for each trail and one for its caption come first, then the footer, and then the dunes.
  spare = rows - overview_top - 2 * trails
  footer_rows = spare.clamp(0, max_footer_rows)
  overview_rows = (spare - footer_rows).clamp(0, max_overview_rows)

  // The trails grow into what's left, less a gap above the footer. One that was too tall for its
  // width would lose its slant.
  room = (rows - overview_top - overview_rows - footer_rows - 1) / trails
  trail_rows = min(room - 1, columns / 20).clamp(1, 6)
  pitch = trail_rows + if room > trail_rows + 1 { 2 } else { 1 }
  Layout { overview_rows, trail_rows, pitch, footer_rows }
}

fn Layout.trail_top(self, place: Int) -> Int {
  overview_top + @overview_rows + (place + 1) * @pitch - @trail_rows
}

// Draws as many of its lines as there are rows for, from the bottom up.
fn draw_footer(edit frame: Frame, rows: Size, game: App) {
  if rows >= 3 {
    lettering.put_line(edit frame, frame.rows - 3, legend())
    if game.race.outcome() == :arrived and game.mixes_paces() {
      reason = bold("Mixed paces, so not a best", palette.caution)
      lettering.put_right(edit frame, frame.rows - 3, [reason])
    }
  }

  if rows >= 2 {
    lettering.put_line(edit frame, frame.rows - 2, [plain(advice.after(game.race))])
  }

  if rows >= 1 {
    lettering.put_keys(edit frame, [
      ("r", "race again"),
      ("enter", "next course"),
      ("esc", "courses"),
      ("q", "quit"),
    ])

    if game.saving is :failed {
      lettering.put_right(edit frame, frame.rows - 1, [bold("Not saved", palette.bad)])
    }
  }
}

fn headline(game: App) -> Run {
  if game.race.outcome() == :scorched { return bold("Scorched before the shade.", palette.bad) }
  lead = game.pace.time(game.rival.race.ticks) - game.pace.time(game.race.ticks)
  record = if game.is_new_best() { " Your best yet!" } else { "" }
  if lead > 0s {
    return bold("You beat the rival by {seconds(lead)}.{record}", palette.good)
  }

  if lead == 0s { return bold("A dead heat.{record}", palette.caution) }
  bold("Safe, but {seconds(0s - lead)} behind the rival.{record}", palette.caution)
}

fn caption(name: Str, shown: Race, pace: Pace) -> List<Run> {
  tally = shown.tally
  time = if shown.outcome() == :arrived { seconds(pace.time(shown.ticks)) } else { "scorched" }
  rhythm = if tally.rhythm() is some(percent) { "{percent}%" } else { "-" }
  [
    bold(name.pad_end(11)),
    bold(time.pad_end(10), palette.sand),
    faint("rhythm "),
    plain(rhythm.pad_end(6)),
    faint("early "),
    plain("{tally.early}".pad_end(5)),
    faint("late "),
    plain("{tally.late}".pad_end(5)),
    faint("slipped "),
    plain(seconds(pace.time(tally.slips))),
  ]
}

fn legend() -> List<Run> {
  [
    colored("⠱⡀ on the beat   ", Colors.scheme().clean_text),
    colored("⠱⡀ off the beat   ", palette.off_beat),
    colored("⣷⡄ skid", palette.bad),
  ]
}
