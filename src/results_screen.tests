import ./frames { Cell, cells, hue }
import ./head { Contact }
import ./players { Player, j_on_5, k_on_6 }
import ./rival

with Colors = palette.TerminalColors { support: :true_color }

fn frame_of(game: App, size: (Int, Int) = (80, 24)) -> Frame {
  var frame = Frame.new(size)
  draw(edit frame, game)
  frame
}

fn lines_of(game: App) -> List<Text> { frame_of(game).text().lines().map(line => "{line.trim()}") }

// Returns the unbroken rows of Braille beneath the caption that begins with `name`.
fn trail_under(frame: Frame, name: Str) -> List<List<Cell>> {
  above = frame.text().lines().find_where(line => line.starts_with(" {name} ")) else return []
  below = cells(frame)[above + 1..]
  end = below.find_where(row => row.any(cell => cell.glyph is not '\u{2800}'..='⣿')) else below.size
  copy below[..end]
}

fn trail_alone(shown: Race, width: Size, rows: Size, span: skyline.Span) -> List<List<Cell>> {
  var frame = Frame.new((width, rows))
  strip.draw(edit frame, 0, rows, shown, span)
  cells(frame)
}

test "each caption has the whole of its own race's trail beneath it, and all are to one scale" {
  (width, height, rows) = each((80, 24, 4), (120, 40, 6), (60, 14, 1))
  (earlier_swing, swing, best_name) = each((5, 9, "Your best"), (9, 5, "Old best"))
  var game = App.new(:ripples)
  Player.band_keys(earlier_swing).play(edit game)
  best = game.race
  Player.band_keys(swing).play(edit game)

  races: List<Race> = [game.race, best, rival.Run.new(game.crossing.course()).race]
  trails = races.map(shown => trail_alone(shown, width, rows, strip.span_of(races)))
  expect trails[0] != trails[1] and trails[1] != trails[2] and trails[2] != trails[0]

  frame = frame_of(game, (width, height))
  for place, name in ["This run", best_name, "Rival"] {
    expect trail_under(frame, name) == trails[place]
  }
}

test "with no best yet, a race is set beside the rival's alone, even if it was scorched" {
  (player, outcome) = each(
    (Player.band_keys(5), race.Outcome.arrived),
    (Player.one_key(:long, 14), race.Outcome.scorched),
  )

  var game = App.new(:ripples)
  player.play(edit game)
  expect game.race.outcome() == outcome

  frame = frame_of(game)
  span = strip.span_of([game.race, game.rival.race])
  expect trail_under(frame, "This run") == trail_alone(game.race, 80, 4, span)
  expect trail_under(frame, "Rival") == trail_alone(game.rival.race, 80, 4, span)
  expect trail_under(frame, each("Your best", "Old best")).is_empty()
}

test "the headline says who won and by how much, and whether it's a best" {
  var game = App.new(:ripples), headlines = List<Text>()
  for swing in [8, 5, 6, 5, 7, 4] {
    Player.band_keys(swing).play(edit game)
    headlines.push(lines_of(game)[0].trim_prefix("Morning Ripples  Full   "))
  }

  // The rival takes 20.79s, and these take 32.62s, 19.39s, 19.25s, 19.39s, 20.79s and 31.08s.
  expect headlines == [
    "Safe, but 11.83s behind the rival. Your best yet!",
    "You beat the rival by 1.40s. Your best yet!",
    "You beat the rival by 1.54s. Your best yet!",
    "You beat the rival by 1.40s.",
    "A dead heat.",
    "Safe, but 10.29s behind the rival.",
  ]
}

test "being scorched is no win, though it's over sooner than the rival's race" {
  var game = App.new(:ripples)
  Player.scripted([(:short, [0, 8, 16, 24])]).play(edit game)
  expect game.race.ticks < game.rival.race.ticks
  lines = lines_of(game)
  expect lines[0] == "Morning Ripples  Full   Scorched before the shade."
  expect lines[22].starts_with("Contact soaks up heat.")
}

test "each caption has its own race's time and tally, and the advice is for this run" {
  var game = App.new(:ripples)
  Player.band_keys(9).play(edit game)
  Player.band_keys(4).play(edit game)
  lines = lines_of(game)
  expect lines.filter(line => line.contains("slipped")) == [
    "This run   31.08s    rhythm 0%    early 70   late 0    slipped 0.00s",
    "Old best   36.61s    rhythm 0%    early 0    late 46   slipped 1.26s",
    "Rival      20.79s    rhythm 100%  early 0    late 0    slipped 0.00s",
  ]

  expect lines[22].starts_with("You're rushing.")
}

test "the dunes above the trails are to the trails' scale" {
  var game = App.new(:ripples), dunes = Frame.new((80, 3))
  Player.band_keys(6).play(edit game)
  span = strip.span_of([game.race, game.rival.race])
  skyline.draw_overview(edit dunes, 0, 3, game.race.course, span)
  expect cells(frame_of(game))[1..4] == cells(dunes)
}

test "the legend has the colors of the dots" {
  expect legend().map(run => (run.text.trim(), hue(run.style.color)))
    == [("⠱⡀ on the beat", :brown), ("⠱⡀ off the beat", :purple), ("⣷⡄ skid", :red)]
}

test "with 16 colors too, the legend has the colors of the dots" {
  Colors.support = :ansi16
  var frame = Frame.new((1, 3))
  for row, run in legend() { frame.put(0, row, "x", run.style) }
  expect cells(frame).map(row => hue(row[0].rounded(:ansi16).color)) == [none, :purple, :red]
}

test "in twelve rows, the legend isn't written over the rival's trail" {
  var game = App.new(:ripples)
  Player.band_keys(9).play(edit game)
  best = game.race
  Player.band_keys(5).play(edit game)
  span = strip.span_of([game.race, best, game.rival.race])
  expect trail_under(frame_of(game, (80, 12)), "Rival") == trail_alone(game.rival.race, 80, 1, span)
}

test "however short the terminal, each trail is whole if there's a row for it and its caption" {
  var game = App.new(:ripples), names: List<Str> = ["This run"], races = List<Race>()
  if each(false, true) {
    Player.band_keys(9).play(edit game)
    names.push("Old best")
    races.push(game.race)
  }

  Player.band_keys(5).play(edit game)
  names.push("Rival")
  races = [game.race] + races + [game.rival.race]
  for height in 1..=30 {
    frame = frame_of(game, (80, height))
    expect frame.text().starts_with(" Morning Ripples  Full   You beat the rival")

    // The headline takes one row.
    for place, name in names.first_items((height - 1) / 2) {
      shown = trail_under(frame, name)
      expect not shown.is_empty()
      expect shown == trail_alone(races[place], 80, shown.size, strip.span_of(races))
    }
  }
}

test "as the terminal shortens, the dunes go, and then the legend, the advice and the keys" {
  var game = App.new(:ripples)
  j_on_5.play(edit game)
  k_on_6.play(edit game)
  for height in 7..=11 {
    frame = frame_of(game, (80, height))
    text = frame.text()
    dune_rows = text.lines().count(line => line.char_list().any(glyph => glyph is '▁'..='█'))
    expect dune_rows == if height == 11 { 1 } else { 0 }
    expect text.contains("off the beat") == (height >= 10)
    expect text.contains("A clean rhythm.") == (height >= 9)
    expect text.contains("r race again") == (height >= 8)
    for name in ["This run", "Your best", "Rival"] { expect trail_under(frame, name).size == 1 }
  }
}

fn results_at(pace: Pace, player: Player) -> App {
  var game = App.new(:ripples)
  game.set_pace(pace)
  player.play(edit game)
  game
}

test "every time in the results is real time at the race's pace" {
  (pace, title, time, rival_time, behind) = each(
    (Pace.full, "Full", "22.89s", "20.79s", "2.10s"),
    (Pace.steady, "Steady", "32.70s", "29.70s", "3.00s"),
    (Pace.slow, "Slow", "45.78s", "41.58s", "4.20s"),
  )

  game = results_at(pace, k_on_6)
  lines = lines_of(game)
  expect game.race.ticks == 327
  expect lines[0]
    == "Morning Ripples  {title}   Safe, but {behind} behind the rival. Your best yet!"
  expect lines.any(line => line.starts_with("This run   {time}"))
  expect lines.any(line => line.starts_with("Rival      {rival_time}"))
}

test "the same taps leave the same trail, tallies and advice at any pace" {
  player = Player.one_key(each(Contact.all), each(4..=8))
  pace = each(Pace.slow, Pace.steady)
  (full, slower) = (results_at(:full, player), results_at(pace, player))
  expect trail_under(frame_of(slower), "This run") == trail_under(frame_of(full), "This run")
  expect slower.race.tally == full.race.tally and lines_of(slower)[22] == lines_of(full)[22]

  slipped = seconds(full.race.tally.slips * if pace is :slow { 140ms } else { 100ms })
  expect lines_of(slower).any(line => line.starts_with("This run") and line.ends_with(" {slipped}"))
}
