// The state of the whole game. This module knows nothing about the screen or the clock.
import ./crossings { Crossing }
import ./head { Contact }
import ./race { Race }
import ./rival

pub type App {
  pub readonly crossing: Crossing,
  pub readonly race: Race,
  pub readonly rival: Frozen<rival.Run>,
  pub readonly is_paused: Bool = false,
  // A tap waits here for the next tick.
  tapped: Contact? = none,
}

pub fn App.new(crossing: Crossing) -> App {
  App {
    crossing,
    race: Race.new(crossing.course()),
    rival: Frozen.of(rival.Run.new(crossing.course())),
  }
}

pub fn App.restart(edit self) {
  @race = Race.new(@crossing.course())
  @is_paused = false
  @tapped = none
}

pub fn App.toggle_pause(edit self) { @is_paused = not @is_paused }

// A tap also ends a pause, so that the player can come back in on the beat.
pub fn App.tap(edit self, contact: Contact) {
  @tapped = contact
  @is_paused = false
}

pub fn App.tick(edit self) {
  if not @is_paused { @race.tick(@tapped.take()) }
}
