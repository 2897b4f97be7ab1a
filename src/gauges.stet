// What the player has to watch: the beat, the grip and the heat, and which contact a slope needs.
import extra/tui { Frame, Run }
import ./course { Course, contact_for, needs_early_tap }
import ./head { Contact, Head, Timing, beat_end, beat_start, max_flow }
import ./heat { Heat, max_heat }
import ./keys
import ./lettering { bold, colored, faint, plain }
import ./paint { Rgb }
import ./palette
import ./race { Race }
import ./snake { Footing }

pub const rows = 2

const second_column = 49

pub fn draw(edit frame: Frame, top: Int, current: Race) {
  lettering.put_line(edit frame, top, beat(current.snake.head) + verdict(current.last_timing))
  frame.put_row(second_column, top, flow(current.snake.flow))
  lettering.put_line(edit frame, top + 1, grip(current.snake.footing))
  frame.put_row(second_column, top + 1, warmth(current.snake.heat()))
}

// A marker crosses this as the head swings.
fn beat(state: Head) -> List<Run> {
  swing = match state {
    :planted(_) => 0
    :swinging(ticks) => min(ticks, last_shown_swing)
    :resting => last_shown_swing
  }

  var runs: List<Run> = [faint("beat ")]
  for tick in 0..=last_shown_swing {
    is_beat = beat_start <= tick <= beat_end
    glyph = if tick == swing { "██" } else if is_beat { "▒▒" } else { "··" }
    color = if is_beat {
      palette.good
    } else if tick == swing {
      palette.text
    } else {
      palette.faint
    }

    runs.push(colored(glyph, color))
  }

  runs
}

const last_shown_swing = 11

fn verdict(timing: Timing?) -> List<Run> {
  match timing {
    none => []
    some(:early) => [colored(" early", palette.off_beat)]
    some(:on_beat) => [colored(" on the beat", palette.good)]
    some(:late) => [colored(" late", palette.off_beat)]
  }
}

fn flow(level: Int) -> List<Run> {
  [faint("flow "), colored("◆ ".repeat(level), palette.good), faint("◇ ".repeat(max_flow - level))]
}

// There's a cell for each planted segment, and then one for each more that the slope demands.
fn grip(footing: Footing) -> List<Run> {
  needed = min(footing.grip, footing.demand())
  lacking = footing.demand() - needed
  [
    faint("grip "),
    colored("█".repeat(needed), palette.caution),
    colored("▓".repeat(footing.grip - needed), palette.good),
    colored("x".repeat(lacking), palette.bad),
    faint("·".repeat(snake.segment_count - footing.grip - lacking)),
    if footing.is_slipping() {
      bold(" {footing.grip}/{footing.demand()} SLIPPING", palette.bad)
    } else {
      plain(" {footing.grip}, needs {footing.demand()}")
    },
  ]
}

fn warmth(level: Heat) -> List<Run> {
  percent = level * 100 / max_heat
  color = if percent >= 75 {
    palette.bad
  } else if percent >= 45 {
    palette.caution
  } else {
    palette.good
  }

  [
    faint("heat "),
    colored("█".repeat(percent / 5), color),
    faint("·".repeat(20 - percent / 5)),
    bold(" {percent}%", color),
  ]
}

// The band's mark for a slope that needs an early tap, and what it means.
pub const early_tap_key: (Str, Str) = ("l!", "tap l early in the green")

// Whether the band has that mark, in this many columns from `left` on.
pub fn hints_early_tap(course: Course, left: Int, width: Size) -> Bool {
  for column in left..left + width {
    if needs_early_tap(course.ground(column).slope) { return true }
  }

  false
}

// Writes the key that holds the ground, beneath each column of the course from `left` on.
pub fn draw_hints(edit frame: Frame, row: Int, course: Course, left: Int) {
  for x in 0..frame.columns {
    slope = course.ground(left + x).slope
    contact = contact_for(slope)
    glyph = match (left + x).floor_mod(6) {
      0 => keys.letter(contact)
      1 if needs_early_tap(slope) => '!'
      3 if slope > 0 => '/'
      3 if slope < 0 => '\\'
      else => ' '
    }

    color = hint_color(contact)
    style = if needs_early_tap(slope) { color.on(palette.white) } else { palette.white.on(color) }
    frame.put(x, row, "{glyph}", style)
  }
}

fn hint_color(contact: Contact) -> Rgb {
  match contact {
    :short => paint.rgb(20, 108, 76)
    :medium => paint.rgb(170, 112, 10)
    :long => paint.rgb(168, 40, 40)
  }
}
