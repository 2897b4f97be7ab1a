// The screen for choosing a course. The rival races the chosen one, to show how it's done.
import extra/tui { Frame, Run }
import ./app { App }
import ./crossings { Crossing }
import ./gauges
import ./lettering { bold, colored, faint, plain, seconds }
import ./palette
import ./scene

const list_top = 1

const rules: [Str; 2] = [
  "Each tap plants a patch at the head. Tap again when the head turns green.",
  "j is short and fast, but slips. l is long and grips, but burns. k is between.",
]

pub fn draw(edit frame: Frame, game: App) {
  rules_top = frame.rows - 1 - rules.size
  lettering.clear(edit frame)
  scene.draw(edit frame, list_top + Crossing.all.size, rules_top, game.race, [])
  for line, rule in rules {
    lettering.put_line(edit frame, rules_top + line, [plain(rule)])
  }

  lettering.put_keys(edit frame, [
    ("↑ ↓", "choose"),
    ("← →", "pace"),
    ("enter", "race"),
    ("q", "quit"),
    gauges.early_tap_key,
  ])

  // This comes last, so that it's whole even if the terminal is too short for the rest.
  lettering.put_line(edit frame, 0, [bold("S I D E W I N D E R   C R O S S I N G", palette.sand)])
  lettering.put_right(edit frame, 0, [faint("pace "), bold(game.pace.title)])
  for place, crossing in Crossing.all {
    lettering.put_line(edit frame, list_top + place, entry(game, crossing))
  }
}

fn entry(game: App, crossing: Crossing) -> List<Run> {
  title = crossing.title.pad_end(17)
  best = if game.best(crossing) is some(race) {
    "best {seconds(game.pace.time(race.ticks))}"
  } else {
    ""
  }

  if crossing == game.crossing {
    [bold("> {title}", palette.good), plain(crossing.summary.pad_end(47)), bold(best, palette.sand)]
  } else {
    [plain("  {title}"), faint(crossing.summary.pad_end(47)), colored(best, palette.sand)]
  }
}
