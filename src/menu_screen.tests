// The list of courses: its keys, its demonstration and what it shows.
import ./frames { cells }
import ./keyboard { down, escape, up }
import ./sessions { Game }

test "the list of courses wraps around, and Enter races the chosen one" {
  var game = Game()
  game.press(escape)
  expect game.render().text().contains("> Morning Ripples")
  game.press(up)
  expect game.render().text().contains("> High Noon")
  game.press(down + down)
  game.wait(20)
  expect game.state.race.ticks == 20
  game.press("\r")
  expect game.state.crossing == :saddle and game.state.stage is :racing
  expect game.state.race.ticks == 0
}

test "in the list of courses, j and k move and Space starts, with no tap" {
  var game = Game()
  game.press(escape)
  game.press("jjk")
  expect game.state.crossing == :saddle and game.state.stage is :choosing
  game.press(" ")
  game.wait(2)
  expect game.state.crossing == :saddle and game.state.stage is :racing
  expect game.state.race.ticks == 0
}

test "the list names its keys, and explains the band's mark" {
  var game = Game()
  game.press(escape)
  expect game.render().text().lines()[23].trim()
    == "↑ ↓ choose   ← → pace   enter race   q quit   l! tap l early in the green"
}

// The sky is blue, or nearly white around the sun.
fn is_sky(color: tui.Color) -> Bool { color is :rgb(_, _, blue) and blue > 200 }

test "no dune or bush cuts off the sky in the list, on any course" {
  sky_rows = each(1, 2)
  var game = Game((80, 23 + sky_rows))
  game.state.choose(each(Crossing.all))
  while game.state.race.outcome() is none {
    game.state.tick()
    if game.state.race.ticks % 20 != 0 { continue }
    screen = cells(game.render())
    expect screen[6].all(cell => cell.glyph is ' ' | '▁'..='▅' and is_sky(cell.background))
    expect screen[5 + sky_rows].all(cell => cell.glyph != ' ')
  }
}
