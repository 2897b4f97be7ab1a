import extra/tui { Frame }
import ./app { App }
import ./crossings { Crossing }
import ./head { Contact }
import ./pace { Pace }
import ./players { Player }
import ./results_screen
import ./snake

const rushing = "You're rushing. Let the head swing until it turns green."
const dragging = "You're dragging. Tap as the head slows, before it stops."
const tap_early = "On a white l! stretch, tap l early in the green."
const change_key = "Grip takes two strides to build, so change to the band's key before a climb."
const use_j = "Contact soaks up heat. Use j wherever it holds."
const use_j_and_rest = "Contact soaks up heat. Use j wherever it holds, and rest under any bush."
const go_faster = "A clean rhythm. To go faster, follow the band's keys, and slide down on j."

// Returns the lines of the results, which have the advice on row 22.
fn results_of(game: App) -> List<Text> {
  var frame = Frame.new((80, 24))
  results_screen.draw(edit frame, game)
  frame.text().lines().map(line => "{line.trim()}")
}

test "the advice names the player's own mistake, whether they arrived or were scorched" {
  (crossing, contact, swing, outcome, ticks, expected) = each(
    (Crossing.ripples, Contact.short, 3, Outcome.scorched, 489, rushing),
    (Crossing.ripples, Contact.long, 6, Outcome.scorched, 280, use_j),
    (Crossing.pan, Contact.medium, 6, Outcome.scorched, 395, use_j_and_rest),
    (Crossing.ripples, Contact.short, 5, Outcome.arrived, 286, go_faster),
    (Crossing.wall, Contact.long, 7, Outcome.scorched, 270, tap_early),
    (Crossing.wall, Contact.medium, 7, Outcome.scorched, 325, change_key),
    (Crossing.saddle, Contact.medium, 6, Outcome.arrived, 440, change_key),
  )

  var game = App.new(crossing)
  game.set_pace(each(Pace.all))
  Player.one_key(contact, swing).play(edit game)
  expect game.race.outcome() == outcome and game.race.ticks == ticks
  expect results_of(game)[22] == expected
}

test "a player who was early as often as late is told that they're dragging" {
  var game = App.new(:ripples)
  Player.scripted([(:short, [0, 6, 16])]).play(edit game)
  expect game.race.outcome() == :scorched and game.race.ticks == 139
  expect game.race.tally == Tally { early: 1, late: 1 } and results_of(game)[22] == dragging
}

test "a mistake counts from just past its limit, and comes first however the race ended" {
  cases: List<(Tally, Str?)> = [
    (Tally { early: 9, on_beat: 20, late: 2 }, rushing),
    (Tally { early: 2, on_beat: 20, late: 9 }, dragging),
    (Tally { early: 5, on_beat: 20 }, none),
    (Tally { early: 6, on_beat: 20, slips: 40, backslides: 40 }, rushing),
    (Tally { on_beat: 20, slips: 40, backslides: 40 }, change_key),
    (Tally { on_beat: 20, late: 1, slips: 40, backslides: 4 }, none),
    (Tally { on_beat: 20, slips: 21, backslides: 21, steep_backslides: 21 }, none),
    (Tally { on_beat: 20, slips: 22, backslides: 22, steep_backslides: 11 }, change_key),
    (Tally { on_beat: 20, slips: 22, backslides: 22, steep_backslides: 12 }, tap_early),
  ]

  (tally, mistake) = each(cases)
  (outcome, has_bush, otherwise) = each(
    (Outcome.arrived, each(false, true), go_faster),
    (Outcome.scorched, false, use_j),
    (Outcome.scorched, true, use_j_and_rest),
  )

  expect first_that_fits(tally, outcome, has_bush) == (mistake else otherwise)
}

test "the tally says how many ticks of sliding backward were on a white stretch" {
  (crossing, contact, swing, backslides, steep) = each(
    (Crossing.ripples, Contact.short, 5, 18, 0),
    (Crossing.wall, Contact.long, 7, 33, 33),
    (Crossing.wall, Contact.medium, 7, 174, 24),
  )

  tally = Player.one_key(contact, swing).race(crossing).tally
  expect tally.backslides == backslides and tally.steep_backslides == steep
}

test "a player who changed to l in time, and slid on the white stretch, is told to tap earlier" {
  var game = App.new(:wall)
  climb = List.filled_by(15, stride => 45 + 14 * stride)
  after_rest = List.filled_by(21, stride => 331 + 14 * stride)
  Player.scripted([(:short, [0, 9, 18, 27, 36]), (:long, climb + after_rest)]).play(edit game)

  lines = results_of(game)
  expect lines.any(line => line.starts_with("This run   42.91s"))
  expect game.race.tally.backslides == 33 and lines[22] == tap_early
}

// What an onlooker sees of a race, who reads neither its tally nor its footing.
type Seen {
  early: Int = 0,
  on_beat: Int = 0,
  late: Int = 0,
  // The slope that it slid down, for each tick that it slid backward.
  slides: List<Int> = [],
}

fn Seen.watch(edit self, edit current: Race, tap: Contact?) {
  if tap is not none and current.snake.head is :swinging(swing) {
    if swing < 5 { @early += 1 } else if swing <= 7 { @on_beat += 1 } else { @late += 1 }
  }

  head = current.snake.segments[0].position
  current.tick(tap)
  slide = current.snake.segments[1].position - head - snake.slant
  planted = current.snake.segments.filter(segment => segment.is_planted)
  slopes = planted.map(segment => current.course.ground_under(segment.position - slide).slope)
  if slide < 0 { @slides.push(slopes.max() else panic("nothing is planted")) }
}

fn Seen.advice(self, crossing: Crossing, outcome: Outcome?) -> Str {
  if (@early + @late) * 5 > @early + @on_beat + @late {
    return if @early > @late { rushing } else { dragging }
  }

  if @slides.size > 21 {
    return if @slides.count(slope => slope is 11 | 12) > @slides.size / 2 {
      tap_early
    } else {
      change_key
    }
  }

  if outcome == :arrived {
    go_faster
  } else if crossing is :ripples {
    use_j
  } else {
    use_j_and_rest
  }
}

// Taps on `swing`, but every `slip_every` strides on `slip`. With no contact, it follows the band.
data Habit { contact: Contact?, swing: Int, slip: Int, slip_every: Int }

fn Habit.player(self, strides: Int) -> Player {
  swing = if strides % @slip_every == 0 { @slip } else { @swing }
  if @contact is some(contact) { :one_key(contact, swing) } else { :band_keys(swing) }
}

fn habits() -> List<Habit> {
  var found = List<Habit>()
  for contact in [none] + Contact.all.map(one => some(one)) {
    for swing in 5..=7 {
      for (slip, slip_every) in [(swing, 1), (3, 1), (9, 1), (4, 4), (4, 5), (8, 5), (8, 6)] {
        found.push(Habit { contact, swing, slip, slip_every })
      }
    }
  }

  found
}

test "on any course and with any habit, the advice is the first that fits what an onlooker saw" {
  var given = Set<Text>()
  for crossing in Crossing.all {
    for habit in habits() {
      var current = Race.new(crossing.course()), seen = Seen {}, strides = 0

      // A snake that can't climb out of a bush's shade never finishes.
      while current.outcome() is none and current.ticks < 1500 {
        tap = habit.player(strides).tap(current)
        seen.watch(edit current, tap)
        if tap is not none { strides += 1 }
      }

      if current.outcome() is none { continue }
      expect after(current) == seen.advice(crossing, current.outcome())
      given.add(after(current))
    }
  }

  expect given.size == 7
}
