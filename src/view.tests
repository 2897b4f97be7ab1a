// What each key does, and which screen it leads to. The list of courses is in menu_screen.tests,
// Left and Right are in pace.tests, and short terminals are in sizes.tests.
import ./frames { cells, hue }
import ./keyboard { down, escape, left, right }
import ./players { l_on_6 }
import ./race
import ./sessions { Game }

// In a race.

test "each key plants a patch of its own length at the next tick" {
  (keys, length) = each(("jJ1", 2), ("kK2 ", 4), ("lL3", 7))
  var game = Game()
  game.press("{each(keys.char_list())}")
  game.wait(length)
  expect game.state.race.snake.head == :planted(0)
  game.wait(1)
  expect game.state.race.snake.head == :swinging(1)
}

test "of two taps in one tick, only the later one counts" {
  (keys, length) = each(("jl", 7), ("lj", 2), ("jlk", 4))
  var game = Game()
  game.press(keys)
  game.wait(length)
  expect game.state.race.snake.head == :planted(0)
  expect game.state.race.tally.rhythm() is none
}

test "a player who taps whenever the head is green never misses the beat" {
  var game = Game()
  game.press("j")
  for _ in 0..50 {
    game.wait(1)

    // At this size, the head is on the row below the sky.
    if cells(game.render())[7].any(cell => hue(cell.color) == :bright_green) { game.press("j") }
  }

  expect game.state.race.tally == race.Tally { on_beat: 7 }
}

test "the screen says how to start, and warns a snake that lies down on the sand" {
  var game = Game()
  expect game.render().text().contains("Tap j to set off")
  for _ in 0..4 {
    game.press("j")
    game.wait(8)
  }

  expect game.render().text().contains("on the beat") and game.render().text().contains("2.24s")
  game.wait(10)
  expect game.render().text().contains("lying on hot sand")
}

test "p stops the clock, until p or a tap" {
  var game = Game()
  game.press("k")
  game.wait(3)
  game.press("p")
  game.wait(10)
  expect game.state.race.ticks == 3
  game.press(each("p", "j"))
  game.wait(2)
  expect game.state.race.ticks == 5
}

test "r starts the race again, and forgets a tap that was waiting" {
  var game = Game()
  game.press("k")
  game.wait(8)
  game.press("kr")
  game.wait(3)
  expect game.state.race.ticks == 0 and game.state.race.trail.marks.is_empty()
}

// On the results.

test "the results set this run beside the rival's, and then beside the best too" {
  var game = Game()
  game.finish(:late_rival(:short, 60))
  first = game.render().text()
  expect first.contains("behind the rival. Your best yet!") and not first.contains("Old best")
  expect first.contains("This run") and first.contains("Rival      20.79s    rhythm 100%")

  game.press("r")
  game.finish(:rival)
  second = game.render().text()
  expect second.contains("A dead heat.") and second.contains("This run   20.79s")
  expect second.contains("Old best")

  game.press("r")
  game.finish(:late_rival(:short, 60))
  expect game.render().text().contains("Your best  20.79s")
}

test "a scorched snake is shown its trail too" {
  var game = Game()
  for _ in 0..5 {
    game.press("j")
    game.wait(8)
  }

  // The last moment of the race is shown first.
  while game.state.stage is :racing { game.wait(1) }
  expect game.render().text().contains("Scorched!")

  game.wait(17)
  screen = game.render().text()
  expect screen.contains("Scorched before the shade.") and screen.contains("This run   scorched")
}

test "no key that taps takes the results away" {
  var game = Game()
  game.finish(:rival)
  results = game.render().text()
  game.press("jkl123 JKL")
  game.wait(3)
  expect game.render().text() == results
}

test "Enter goes on from the results to the next course, and the list shows the best" {
  var game = Game()
  game.finish(:rival)
  game.press("\r")
  expect game.state.crossing == :saddle and game.state.stage is :racing
  game.press(escape)
  expect game.render().text().lines()[1].contains("best 20.79s")
}

// On every screen.

test "q quits from every screen" {
  var game = Game()
  each(game.press(escape), game.press("k"), game.press("p"), game.finish(:rival))
  game.press("q")
  expect game.session.has_quit()
}

test "capitals work as small letters do" {
  var game = Game()
  game.press(escape)
  game.press("JJK")
  expect game.render().text().contains("> The Saddle")
  game.press("\rj")
  game.wait(3)
  game.press("P")
  expect game.render().text().contains("Paused.") and game.heading().contains(" 0.21s ")
  game.press("R")
  expect game.render().text().contains("to set off")
  expect game.heading().starts_with("The Saddle ") and game.heading().contains(" 0.00s ")
  game.press("Q")
  expect game.session.has_quit()
}

test "Enter does nothing in a race, and leads from the last course's results to the first course" {
  var game = Game()
  game.state.start(:noon)
  for (ticks, key, shown) in [
    (0, "", "to set off"),
    (100, "p", "Paused."),
    (100, "p", "7.00s"),
    (223, "", "Scorched!"),
  ] {
    l_on_6.play_to(edit game.state, ticks)
    game.press(key)
    before = game.state
    game.press("\r")
    expect game.state == before and game.render().text().contains(shown)
  }

  game.finish(l_on_6)
  game.press("\r")
  expect game.heading().starts_with("Morning Ripples ")
  expect game.render().text().contains("to set off")
}

type Input =
  | short
  | medium
  | long
  | pause
  | restart
  | enter
  | back
  | down
  | slower
  | faster
  | wait(WaitTicks)

type WaitTicks = Int where 0 <= it <= 12

test "no keys take a best time away, or break a screen" (inputs: List<Input>) {
  var game = Game((30, 20))
  game.finish(:late_rival(:short, 30))
  ticks = game.state.race.ticks
  for input in inputs {
    match input {
      :short => game.press("j")
      :medium => game.press("k")
      :long => game.press("l")
      :pause => game.press("p")
      :restart => game.press("r")
      :enter => game.press("\r")
      :back => game.press(escape)
      :down => game.press(down)
      :slower => game.press(left)
      :faster => game.press(right)
      :wait(length) => game.wait(length)
    }
  }

  game.press(escape)
  game.press(right + right)
  expect game.state.best(:ripples) is some(best) and best.ticks <= ticks
}
