// A Session runs the view with no terminal.
import extra/tui { Frame }
import ./rival

type Game { state: App, session: ui.Session }

fn Game.new(size: (Int, Int) = (80, 24)) -> Game {
  var game = Game { state: App.new(:ripples), session: ui.Session.new(size) }
  _ = game.render()
  game
}

fn Game.render(edit self) -> Frame {
  edit state = @state
  @session.render((edit provider) => with ui.View = edit provider { show(edit state) })
}

fn Game.press(edit self, typed: Str) {
  @session.send_keys(typed)
  _ = @render()
}

fn Game.wait(edit self, ticks: Int) {
  for _ in 0..ticks {
    @session.advance(tick_time)
    _ = @render()
  }
}

// Plays to the results as the rival would, after `delay` ticks more in the first shade. It leaves
// out the screen until then, for speed.
fn Game.finish(edit self, delay: Int = 0) {
  if delay > 0 { @state.tap(:short) }
  for _ in 0..delay { @state.tick() }
  while @state.stage is not :results {
    if rival.tap(@state.race) is some(contact) { @state.tap(contact) }
    @state.tick()
  }
}

test "each key plants a patch of its own length at the next tick" {
  (key, length) = each(("j", 2), ("k", 4), ("l", 7), ("1", 2), (" ", 4), ("L", 7))
  var game = Game()
  game.press(key)
  game.wait(length)
  expect game.state.race.snake.head == :planted(0)
  game.wait(1)
  expect game.state.race.snake.head == :swinging(1)
}

test "p stops the clock, until p or a tap" {
  var game = Game()
  game.press("k")
  game.wait(3)
  game.press("p")
  game.wait(10)
  expect game.state.race.ticks == 3
  game.press(each("p", "j"))
  game.wait(2)
  expect game.state.race.ticks == 5
}

test "r starts the race again, and forgets a tap that was waiting" {
  var game = Game()
  game.press("k")
  game.wait(8)
  game.press("kr")
  game.wait(3)
  expect game.state.race.ticks == 0 and game.state.race.trail.marks.is_empty()
}

test "the screen says how to start, and warns a snake that lies down on the sand" {
  var game = Game()
  expect game.render().text().contains("Tap j to set off")
  for _ in 0..4 {
    game.press("j")
    game.wait(8)
  }

  expect game.render().text().contains("on the beat") and game.render().text().contains("2.24s")
  game.wait(10)
  expect game.render().text().contains("lying on hot sand")
}

test "the results set this run beside the rival's, and then beside the best too" {
  var game = Game()
  game.finish(delay: 60)
  first = game.render().text()
  expect first.contains("behind the rival. Your best yet!") and not first.contains("Old best")
  expect first.contains("This run") and first.contains("Rival      20.79s    rhythm 100%")

  game.press("r")
  game.finish()
  second = game.render().text()
  expect second.contains("A dead heat.") and second.contains("This run   20.79s")
  expect second.contains("Old best")

  game.press("r")
  game.finish(delay: 60)
  expect game.render().text().contains("Your best  20.79s")
}

test "a scorched snake is shown its trail too" {
  var game = Game()
  for _ in 0..5 {
    game.press("j")
    game.wait(8)
  }

  game.wait(140)
  screen = game.render().text()
  expect screen.contains("Scorched before the shade.") and screen.contains("This run   scorched")
}
