// Simulated players, for tests.
import ./app { App }
import ./crossings { Crossing }
import ./head { Contact }
import ./race { Race }

// Sets off with `contact`, and taps it again whenever the head has swung for `swing` ticks.
pub data Player { contact: Contact, swing: Int }

// On Morning Ripples, these arrive after 286, 327 and 347 ticks.
pub const j_on_5 = Player { contact: :short, swing: 5 }
pub const k_on_6 = Player { contact: :medium, swing: 6 }
pub const k_on_7 = Player { contact: :medium, swing: 7 }

// This is scorched there after 280.
pub const l_on_6 = Player { contact: :long, swing: 6 }

pub fn Player.tap(self, current: Race) -> Contact? {
  if current.ticks == 0 or current.snake.head == :swinging(@swing) { @contact } else { none }
}

pub fn Player.race(self, crossing: Crossing) -> Race {
  var current = Race.new(crossing.course())
  while current.outcome() is none { current.tick(@tap(current)) }
  current
}

// Plays one tick.
pub fn Player.step(self, edit game: App) {
  if @tap(game.race) is some(contact) { game.tap(contact) }
  game.tick()
}

// Plays on until the race is this many ticks in.
pub fn Player.play_to(self, edit game: App, ticks: Size) {
  while game.race.ticks < ticks { @step(edit game) }
}

// Plays on to the results.
pub fn Player.finish(self, edit game: App) {
  while game.stage is not :results { @step(edit game) }
}

// Starts the chosen course, and plays to its results.
pub fn Player.play(self, edit game: App) {
  game.start(game.crossing)
  @finish(edit game)
}
