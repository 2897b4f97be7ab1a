// A whole game with no terminal and no file, for tests that press keys and look at the screen.
import extra/term_ui as ui
import extra/tui { Frame }
import ./app { App }
import ./keys
import ./players { Player }
import ./saving
import ./view

pub data Game { state: App, session: ui.Session }

// Returns a game that's lined up for the first course.
pub fn Game.new(size: (Int, Int) = (80, 24)) -> Game {
  var game = Game { state: App.new(:ripples), session: ui.Session.new(size) }
  game.press("\r")
  game
}

pub fn Game.render(edit self) -> Frame {
  edit state = @state
  @session.render((edit provider) => with ui.View = edit provider {
    view.show(edit state, file: none)
  })
}

pub fn Game.heading(edit self) -> Text { "{@render().text().lines()[0].trim()}" }

pub fn Game.press(edit self, typed: Str) {
  @session.send_keys(typed)
  _ = @render()
}

pub fn Game.wait(edit self, ticks: Int) {
  for _ in 0..ticks {
    @session.advance(@state.pace.tick_time)
    _ = @render()
  }
}

// Types the player's taps until the race is this many ticks in.
pub fn Game.play_to(edit self, player: Player, ticks: Size) {
  for _ in @state.race.ticks..ticks {
    if player.tap(@state.race) is some(contact) { @press("{keys.letter(contact)}") }
    @wait(1)
  }

  expect @state.race.ticks == ticks
}

// Plays on to the results. It leaves out the screen until then, for speed.
pub fn Game.finish(edit self, player: Player) {
  player.finish(edit @state)
  saving.save_if_due(edit @state, file: none)
}

// Does the same, and returns the results.
pub fn Game.results(edit self, player: Player) -> Frame {
  @finish(player)
  @render()
}
