import ./frames { cells }
import ./players { Player, j_on_5, k_on_6, k_on_7 }

// Returns a race on The Saddle after the rival's taps have brought the head to `column`.
fn game_at(column: Int) -> App {
  var game = App.new(:saddle)
  game.start(:saddle)
  while game.race.head_column() < column and game.race.outcome() is none {
    Player.rival.step(edit game)
  }

  game
}

// Waits until the head has swung for `swing` ticks, and then plants a short patch.
fn App.tap_after(edit self, swing: Int) {
  while @race.snake.head != :swinging(swing) { @tick() }
  @tap(:short)
  @tick()
}

fn lines_of(game: App) -> List<Text> {
  var frame = Frame.new((80, 24))
  draw(edit frame, game)
  frame.text().lines().map(line => "{line.trim_end()}")
}

fn markers_on_map(game: App) -> List<Char> {
  lines_of(game)[1].char_list().filter(glyph => glyph is '▼' | '▽' | '○')
}

test "the gauges follow a snake that climbs well, and then loses its grip and its rhythm" {
  var game = game_at(70)
  expect lines_of(game)[21..23] == [
    " beat ········██▒▒▒▒▒▒········ on the beat       flow ◆ ◆ ◆ ◆",
    " grip ████████················ 8, needs 8        heat █··················· 7%",
  ]

  for swing in [6, 6, 9] { game.tap_after(swing) }
  expect lines_of(game)[21..23] == [
    " beat ██········▒▒▒▒▒▒········ late              flow ◇ ◇ ◇ ◇",
    " grip █████xxx················ 5/8 SLIPPING      heat ██·················· 10%",
  ]

  // The heat is that of the hottest segment, which isn't the head.
  game.tap_after(3)
  expect game.race.snake.segments[0].heat == 100
  expect lines_of(game)[21..23] == [
    " beat ██········▒▒▒▒▒▒········ early             flow ◇ ◇ ◇ ◇",
    " grip ██████xx················ 6/8 SLIPPING      heat ██·················· 13%",
  ]
}

test "the rival's marker keeps level with a player who taps as it does, and leaves one who stops" {
  var game = game_at(70)
  level = lines_of(game)
  expect level[0].ends_with(" 5.88s   rival ▽ 26.81s")
  expect level[1].contains("▼") and not level[1].contains("▽")

  for _ in 0..40 { game.tick() }
  (before_player, _) = lines_of(game)[1].cut_text("▼")
  expect lines_of(game)[1].contains("▽") and not before_player.contains("▽")
}

test "the notice says that the race is paused, or how it ended" {
  var game = game_at(70)
  expect notice(game) is none
  game.toggle_pause()
  expect lines_of(game)[2].contains("Paused.")
  game.toggle_pause()
  while game.stage is :racing { game.tick() }
  expect lines_of(game)[2].contains("Scorched!")
  expect lines_of(game_at(999))[2].contains("Shade at last!")
}

test "at any height, a notice is shown whole, and covers none of the snake or its tracks" {
  var game = App.new(:saddle)
  game.start(:saddle)
  moment = each("set off", "Paused", "lying on hot sand", "Scorched", "Shade at last")
  if moment != "set off" {
    game = game_at(if moment == "Shade at last" { 999 } else { 70 })
  }

  if moment == "Paused" { game.toggle_pause() }
  while not (notice(game) else "").contains(moment) { game.tick() }

  var sand = Frame.new((80, field.rows))
  field.draw(edit sand, 0, game.race)
  for height in 7..=26 {
    var frame = Frame.new((80, height))
    draw(edit frame, game)
    expect frame.text().contains(notice(game) else panic("there's no notice"))

    // Two rows are kept above the sand, and four below it.
    end = height - 4
    top = max(end - field.rows, 2)
    expect cells(frame)[top..end] == cells(sand)[..end - top]
  }
}

test "the ghost has a time in the heading, a marker on the map and the horizon, and a body" {
  var game = App.new(:ripples)
  game.set_pace(:steady)
  k_on_6.play(edit game)
  expect not lines_of(game).any(line => line.contains("○"))

  game.start(:ripples)
  (player, is_ahead) = each((k_on_7, true), (j_on_5, false))
  player.play_to(edit game, 100)
  lines = lines_of(game)
  expect lines[0].ends_with(" 10.00s   ghost ○ 32.70s   rival ▽ 29.70s")
  expect (column_of('○', lines[1..2]) > column_of('▼', lines[1..2])) == is_ahead

  // The view follows the player.
  lead = (game.ghost?.snake.middle_column() else 0) - game.race.snake.middle_column()
  expect column_of('▼', lines[2..7]) == 32 and column_of('○', lines[2..7]) == 32 + lead

  var frame = Frame.new((80, 24)), sand = Frame.new((80, field.rows))
  draw(edit frame, game)
  field.draw(edit sand, 0, game.race, game.ghost?.snake)
  expect cells(frame)[7..20] == cells(sand)
  expect cells(sand).any(row => row.any(cell => cell.color == Colors.scheme().ghost.color()))
}

fn column_of(glyph: Char, lines: [Text]) -> Int {
  lines.filter_map(line => line.char_list().find(glyph)).first() else panic("there's no {glyph}")
}

test "where markers meet, the player's hides the rival's, and both hide the ghost's" {
  var game = App.new(:ripples)
  Player.rival.play(edit game)
  game.start(:ripples)
  expect markers_on_map(game) == ['▼']
  Player.scripted([(:short, [0])]).play_to(edit game, 100)
  expect markers_on_map(game) == ['▼', '▽'] and lines_of(game)[0].contains("ghost ○ 20.79s")
}

test "whenever the band shows its mark, the last row explains it, and still has the other keys" {
  var game = App.new(:wall), marked = 0
  game.start(:wall)
  while game.stage is :racing {
    Player.rival.step(edit game)
    if game.race.ticks % 10 != 0 { continue }
    lines = lines_of(game)
    expect lines[23].ends_with("p pause   r restart   esc courses   q quit")
    if lines[20].contains("!") {
      marked += 1
      expect lines[23].starts_with(" l! tap l early in the green ")
    }
  }

  expect marked > 0 and lines_of(game)[23].starts_with(" j short   k medium   l long ")
}
