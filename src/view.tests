// A Session runs the view with no terminal.
import extra/tui { Frame }

type Game { state: App, session: ui.Session }

fn Game.new(size: (Int, Int) = (80, 24)) -> Game {
  var game = Game { state: App.new(:ripples), session: ui.Session.new(size) }
  _ = game.render()
  game
}

fn Game.render(edit self) -> Frame {
  edit state = @state
  @session.render((edit provider) => with ui.View = edit provider { show(edit state) })
}

fn Game.press(edit self, typed: Str) {
  @session.send_keys(typed)
  _ = @render()
}

fn Game.wait(edit self, ticks: Int) {
  for _ in 0..ticks {
    @session.advance(tick_time)
    _ = @render()
  }
}

test "each key plants a patch of its own length at the next tick" {
  (key, length) = each(("j", 2), ("k", 4), ("l", 7), ("1", 2), (" ", 4), ("L", 7))
  var game = Game()
  game.press(key)
  game.wait(length)
  expect game.state.race.snake.head == :planted(0)
  game.wait(1)
  expect game.state.race.snake.head == :swinging(1)
}

test "p stops the clock, until p or a tap" {
  var game = Game()
  game.press("k")
  game.wait(3)
  game.press("p")
  game.wait(10)
  expect game.state.race.ticks == 3
  game.press(each("p", "j"))
  game.wait(2)
  expect game.state.race.ticks == 5
}

test "r starts the race again, and forgets a tap that was waiting" {
  var game = Game()
  game.press("k")
  game.wait(8)
  game.press("kr")
  game.wait(3)
  expect game.state.race.ticks == 0 and game.state.race.trail.marks.is_empty()
}

test "the screen says how to start, and warns a snake that lies down on the sand" {
  var game = Game()
  expect game.render().text().contains("Tap j to set off")
  for _ in 0..4 {
    game.press("j")
    game.wait(8)
  }

  expect game.render().text().contains("on the beat") and game.render().text().contains("2.24s")
  game.wait(10)
  expect game.render().text().contains("lying on hot sand")
}
