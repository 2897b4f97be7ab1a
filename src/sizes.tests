// The whole game on terminals that are short, narrow or very large.
import extra/tui { Frame }
import ./frames { cells, hue }
import ./keyboard { escape }
import ./sessions { Game }

test "every screen can be drawn at any size" {
  size = (each(0, 1, 7, 80, 300), each(0, 1, 9, 24, 90))
  var game = Game(size)
  game.press("k")
  game.wait(3)
  game.finish(:rival)
  _ = game.render()
  game.press(escape)
  game.wait(3)
  frame = game.render()
  expect (frame.columns, frame.rows) == size
}

test "a short terminal still shows the head and the gauges" {
  var game = Game((80, 12))
  game.press("l")
  game.wait(1)
  lines = game.render().text().lines().map(line => "{line.trim()}")
  expect lines[2] == "▀▄▄▀" and lines[9].starts_with("beat")
}

test "in sixteen rows, a pause doesn't hide the green head" {
  var game = Game((80, 16))
  game.press("j")
  game.wait(7)
  game.press("p")
  expect game.render().text().contains("Paused.")
  expect cells(game.render())[2].any(cell => hue(cell.color) == :bright_green)
}

// The only letters in a picture are the keys that it hints at.
fn lines_of_words(frame: Frame) -> List<Text> {
  frame.text().lines().filter(line => line.contains("e")).map(line => "{line.trim_end()}")
}

test "in a short terminal, a line of words is whole or left out, and never mixed with another" {
  var game = Game()
  each(game.press(escape), game.press("k"), game.finish(:rival))
  game.wait(1)
  full_size = lines_of_words(game.render())
  for height in 1..24 {
    game.session.resize((80, height))
    expect lines_of_words(game.render()).filter(line => not full_size.has(line)) == []
  }
}
