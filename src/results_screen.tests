import ./crossings { Crossing }
import ./frames { Cell, cells, hue }
import ./head { Contact }
import ./players { Player, j_on_5, k_on_6 }
import ./rival
import ./snake

with Colors = palette.TerminalColors { support: :true_color }

fn frame_of(game: App, size: (Int, Int) = (80, 24)) -> Frame {
  var frame = Frame.new(size)
  draw(edit frame, game)
  frame
}

fn lines_of(game: App) -> List<Text> { frame_of(game).text().lines().map(line => "{line.trim()}") }

// Returns the unbroken rows of Braille beneath the caption that begins with `name`.
fn trail_under(frame: Frame, name: Str) -> List<List<Cell>> {
  above = frame.text().lines().find_where(line => line.starts_with(" {name} ")) else return []
  below = cells(frame)[above + 1..]
  end = below.find_where(row => row.any(cell => cell.glyph is not '\u{2800}'..='⣿')) else below.size
  copy below[..end]
}

fn trail_alone(shown: Race, width: Size, rows: Size, span: skyline.Span) -> List<List<Cell>> {
  var frame = Frame.new((width, rows))
  strip.draw(edit frame, 0, rows, shown, span)
  cells(frame)
}

test "each caption has the whole of its own race's trail beneath it, and all are to one scale" {
  (width, height, rows) = each((80, 24, 4), (120, 40, 6), (60, 14, 1))
  (earlier_swing, swing, best_name) = each((5, 9, "Your best"), (9, 5, "Old best"))
  var game = App.new(:ripples)
  Player.band_keys(earlier_swing).play(edit game)
  best = game.race
  Player.band_keys(swing).play(edit game)

  races: List<Race> = [game.race, best, rival.Run.new(game.crossing.course()).race]
  trails = races.map(shown => trail_alone(shown, width, rows, strip.span_of(races)))
  expect trails[0] != trails[1] and trails[1] != trails[2] and trails[2] != trails[0]

  frame = frame_of(game, (width, height))
  for place, name in ["This run", best_name, "Rival"] {
    expect trail_under(frame, name) == trails[place]
  }
}

test "with no best yet, a race is set beside the rival's alone, even if it was scorched" {
  (player, outcome) = each(
    (Player.band_keys(5), race.Outcome.arrived),
    (Player.one_key(:long, 14), race.Outcome.scorched),
  )

  var game = App.new(:ripples)
  player.play(edit game)
  expect game.race.outcome() == outcome

  frame = frame_of(game)
  span = strip.span_of([game.race, game.rival.race])
  expect trail_under(frame, "This run") == trail_alone(game.race, 80, 4, span)
  expect trail_under(frame, "Rival") == trail_alone(game.rival.race, 80, 4, span)
  expect trail_under(frame, each("Your best", "Old best")).is_empty()
}

test "the headline says who won and by how much, and whether it's a best" {
  var game = App.new(:ripples), headlines = List<Text>()
  for swing in [8, 5, 6, 5, 7, 4] {
    Player.band_keys(swing).play(edit game)
    headlines.push(lines_of(game)[0].trim_prefix("Morning Ripples  Full   "))
  }

  // The rival takes 20.79s, and these take 32.62s, 19.39s, 19.25s, 19.39s, 20.79s and 31.08s.
  expect headlines == [
    "Safe, but 11.83s behind the rival. Your best yet!",
    "You beat the rival by 1.40s. Your best yet!",
    "You beat the rival by 1.54s. Your best yet!",
    "You beat the rival by 1.40s.",
    "A dead heat.",
    "Safe, but 10.29s behind the rival.",
  ]
}

test "being scorched is no win, though it's over sooner than the rival's race" {
  var game = App.new(:ripples)
  Player.scripted([(:short, [0, 8, 16, 24])]).play(edit game)
  expect game.race.ticks < game.rival.race.ticks
  lines = lines_of(game)
  expect lines[0] == "Morning Ripples  Full   Scorched before the shade."
  expect lines[22].starts_with("Contact soaks up heat.")
}

test "each caption has its own race's time and tally, and the advice is for this run" {
  var game = App.new(:ripples)
  Player.band_keys(9).play(edit game)
  Player.band_keys(4).play(edit game)
  lines = lines_of(game)
  expect lines.filter(line => line.contains("slipped")) == [
    "This run   31.08s    rhythm 0%    early 70   late 0    slipped 0.00s",
    "Old best   36.61s    rhythm 0%    early 0    late 46   slipped 1.26s",
    "Rival      20.79s    rhythm 100%  early 0    late 0    slipped 0.00s",
  ]

  expect lines[22].starts_with("You're rushing.")
}

test "the dunes above the trails are to the trails' scale" {
  var game = App.new(:ripples), dunes = Frame.new((80, 3))
  Player.band_keys(6).play(edit game)
  span = strip.span_of([game.race, game.rival.race])
  skyline.draw_overview(edit dunes, 0, 3, game.race.course, span)
  expect cells(frame_of(game))[1..4] == cells(dunes)
}

test "the legend has the colors of the dots" {
  expect legend().map(run => (run.text.trim(), hue(run.style.color)))
    == [("⠱⡀ on the beat", :brown), ("⠱⡀ off the beat", :purple), ("⣷⡄ skid", :red)]
}

test "with 16 colors too, the legend has the colors of the dots" {
  Colors.support = :ansi16
  var frame = Frame.new((1, 3))
  for row, run in legend() { frame.put(0, row, "x", run.style) }
  expect cells(frame).map(row => hue(row[0].rounded(:ansi16).color)) == [none, :purple, :red]
}

test "in twelve rows, the legend isn't written over the rival's trail" {
  var game = App.new(:ripples)
  Player.band_keys(9).play(edit game)
  best = game.race
  Player.band_keys(5).play(edit game)
  span = strip.span_of([game.race, best, game.rival.race])
  expect trail_under(frame_of(game, (80, 12)), "Rival") == trail_alone(game.rival.race, 80, 1, span)
}

test "however short the terminal, each trail is whole if there's a row for it and its caption" {
  var game = App.new(:ripples), names: List<Str> = ["This run"], races = List<Race>()
  if each(false, true) {
    Player.band_keys(9).play(edit game)
    names.push("Old best")
    races.push(game.race)
  }

  Player.band_keys(5).play(edit game)
  names.push("Rival")
  races = [game.race] + races + [game.rival.race]
  for height in 1..=30 {
    frame = frame_of(game, (80, height))
    expect frame.text().starts_with(" Morning Ripples  Full   You beat the rival")

    // The headline takes one row.
    for place, name in names.first_items((height - 1) / 2) {
      shown = trail_under(frame, name)
      expect not shown.is_empty()
      expect shown == trail_alone(races[place], 80, shown.size, strip.span_of(races))
    }
  }
}

test "as the terminal shortens, the dunes go, and then the legend, the advice and the keys" {
  var game = App.new(:ripples)
  j_on_5.play(edit game)
  k_on_6.play(edit game)
  for height in 7..=11 {
    frame = frame_of(game, (80, height))
    text = frame.text()
    dune_rows = text.lines().count(line => line.char_list().any(glyph => glyph is '▁'..='█'))
    expect dune_rows == if height == 11 { 1 } else { 0 }
    expect text.contains("off the beat") == (height >= 10)
    expect text.contains("A clean rhythm.") == (height >= 9)
    expect text.contains("r race again") == (height >= 8)
    for name in ["This run", "Your best", "Rival"] { expect trail_under(frame, name).size == 1 }
  }
}

fn results_at(pace: Pace, player: Player) -> App {
  var game = App.new(:ripples)
  game.set_pace(pace)
  player.play(edit game)
  game
}

test "every time in the results is real time at the race's pace" {
  (pace, title, time, rival_time, behind) = each(
    (Pace.full, "Full", "22.89s", "20.79s", "2.10s"),
    (Pace.steady, "Steady", "32.70s", "29.70s", "3.00s"),
    (Pace.slow, "Slow", "45.78s", "41.58s", "4.20s"),
  )

  game = results_at(pace, k_on_6)
  lines = lines_of(game)
  expect game.race.ticks == 327
  expect lines[0]
    == "Morning Ripples  {title}   Safe, but {behind} behind the rival. Your best yet!"
  expect lines.any(line => line.starts_with("This run   {time}"))
  expect lines.any(line => line.starts_with("Rival      {rival_time}"))
}

test "the same taps leave the same trail, tallies and advice at any pace" {
  player = Player.one_key(each(Contact.all), each(4..=8))
  pace = each(Pace.slow, Pace.steady)
  (full, slower) = (results_at(:full, player), results_at(pace, player))
  expect trail_under(frame_of(slower), "This run") == trail_under(frame_of(full), "This run")
  expect slower.race.tally == full.race.tally and lines_of(slower)[22] == lines_of(full)[22]

  slipped = seconds(full.race.tally.slips * if pace is :slow { 140ms } else { 100ms })
  expect lines_of(slower).any(line => line.starts_with("This run") and line.ends_with(" {slipped}"))
}

const rushing = "You're rushing. Let the head swing until it turns green."
const dragging = "You're dragging. Tap as the head slows, before it stops."
const tap_early = "On a white l! stretch, tap l early in the green."
const change_key = "Grip takes two strides to build, so change to the band's key before a climb."
const use_j = "Contact soaks up heat. Use j wherever it holds."
const use_j_and_rest = "Contact soaks up heat. Use j wherever it holds, and rest under any bush."
const go_faster = "A clean rhythm. To go faster, follow the band's keys, and slide down on j."

test "the advice names the player's own mistake, whether they arrived or were scorched" {
  (crossing, contact, swing, outcome, ticks, expected) = each(
    (Crossing.ripples, Contact.short, 3, race.Outcome.scorched, 489, rushing),
    (Crossing.ripples, Contact.long, 6, race.Outcome.scorched, 280, use_j),
    (Crossing.pan, Contact.medium, 6, race.Outcome.scorched, 395, use_j_and_rest),
    (Crossing.ripples, Contact.short, 5, race.Outcome.arrived, 286, go_faster),
    (Crossing.wall, Contact.long, 7, race.Outcome.scorched, 270, tap_early),
    (Crossing.wall, Contact.medium, 7, race.Outcome.scorched, 325, change_key),
    (Crossing.saddle, Contact.medium, 6, race.Outcome.arrived, 440, change_key),
  )

  var game = App.new(crossing)
  game.set_pace(each(Pace.all))
  Player.one_key(contact, swing).play(edit game)
  expect game.race.outcome() == outcome and game.race.ticks == ticks
  expect lines_of(game)[22] == expected
}

test "a player who was early as often as late is told that they're dragging" {
  var game = App.new(:ripples)
  Player.scripted([(:short, [0, 6, 16])]).play(edit game)
  expect game.race.outcome() == :scorched and game.race.ticks == 139
  expect game.race.tally == Tally { early: 1, late: 1 } and lines_of(game)[22] == dragging
}

expect mistake(Tally { early: 9, on_beat: 20, late: 2 }) == rushing
expect mistake(Tally { early: 2, on_beat: 20, late: 9 }) == dragging
expect mistake(Tally { early: 5, on_beat: 20 }) is none
expect mistake(Tally { early: 6, on_beat: 20, slips: 40, backslides: 40 }) == rushing
expect mistake(Tally { on_beat: 20, slips: 40, backslides: 40 }) == change_key
expect mistake(Tally { on_beat: 20, late: 1, slips: 40, backslides: 4 }) is none
expect mistake(Tally { on_beat: 20, slips: 21, backslides: 21, steep_backslides: 21 }) is none
expect mistake(Tally { on_beat: 20, slips: 22, backslides: 22, steep_backslides: 11 }) == change_key
expect mistake(Tally { on_beat: 20, slips: 22, backslides: 22, steep_backslides: 12 }) == tap_early

test "the tally says how many ticks of sliding backward were on a white stretch" {
  (crossing, contact, swing, backslides, steep) = each(
    (Crossing.ripples, Contact.short, 5, 18, 0),
    (Crossing.wall, Contact.long, 7, 33, 33),
    (Crossing.wall, Contact.medium, 7, 174, 24),
  )

  tally = Player.one_key(contact, swing).race(crossing).tally
  expect tally.backslides == backslides and tally.steep_backslides == steep
}

test "a player who changed to l in time, and slid on the white stretch, is told to tap earlier" {
  var game = App.new(:wall)
  climb = List.filled_by(15, stride => 45 + 14 * stride)
  after_rest = List.filled_by(21, stride => 331 + 14 * stride)
  Player.scripted([(:short, [0, 9, 18, 27, 36]), (:long, climb + after_rest)]).play(edit game)

  lines = lines_of(game)
  expect lines.any(line => line.starts_with("This run   42.91s"))
  expect game.race.tally.backslides == 33 and lines[22] == tap_early
}

// What an onlooker sees of a race, who reads neither its tally nor its footing.
type Seen {
  early: Int = 0,
  on_beat: Int = 0,
  late: Int = 0,
  // The slope that it slid down, for each tick that it slid backward.
  slides: List<Int> = [],
}

fn Seen.watch(edit self, edit current: Race, tap: Contact?) {
  if tap is not none and current.snake.head is :swinging(swing) {
    if swing < 5 { @early += 1 } else if swing <= 7 { @on_beat += 1 } else { @late += 1 }
  }

  head = current.snake.segments[0].position
  current.tick(tap)
  slide = current.snake.segments[1].position - head - snake.slant
  planted = current.snake.segments.filter(segment => segment.is_planted)
  slopes = planted.map(segment => current.course.ground_under(segment.position - slide).slope)
  if slide < 0 { @slides.push(slopes.max() else panic("nothing is planted")) }
}

fn Seen.advice(self, crossing: Crossing, outcome: race.Outcome?) -> Str {
  if (@early + @late) * 5 > @early + @on_beat + @late {
    return if @early > @late { rushing } else { dragging }
  }

  if @slides.size > 21 {
    return if @slides.count(slope => slope is 11 | 12) > @slides.size / 2 {
      tap_early
    } else {
      change_key
    }
  }

  if outcome == :arrived {
    go_faster
  } else if crossing is :ripples {
    use_j
  } else {
    use_j_and_rest
  }
}

// Taps on `swing`, but every `slip_every` strides on `slip`. With no contact, it follows the band.
data Habit { contact: Contact?, swing: Int, slip: Int, slip_every: Int }

fn Habit.player(self, strides: Int) -> Player {
  swing = if strides % @slip_every == 0 { @slip } else { @swing }
  if @contact is some(contact) { :one_key(contact, swing) } else { :band_keys(swing) }
}

fn habits() -> List<Habit> {
  var found = List<Habit>()
  for contact in [none] + Contact.all.map(one => some(one)) {
    for swing in 5..=7 {
      for (slip, slip_every) in [(swing, 1), (3, 1), (9, 1), (4, 4), (4, 5), (8, 5), (8, 6)] {
        found.push(Habit { contact, swing, slip, slip_every })
      }
    }
  }

  found
}

test "on any course and with any habit, the advice is the first that fits what an onlooker saw" {
  var given = Set<Text>()
  for crossing in Crossing.all {
    for habit in habits() {
      var current = Race.new(crossing.course()), seen = Seen {}, strides = 0

      // A snake that can't climb out of a bush's shade never finishes.
      while current.outcome() is none and current.ticks < 1500 {
        tap = habit.player(strides).tap(current)
        seen.watch(edit current, tap)
        if tap is not none { strides += 1 }
      }

      if current.outcome() is none { continue }
      expect advice(current) == seen.advice(crossing, current.outcome())
      given.add(advice(current))
    }
  }

  expect given.size == 7
}
