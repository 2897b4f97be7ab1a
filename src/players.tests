// Simulated players, for tests. `Player.tap` says when each taps, and the other methods play those
// taps on a snake, in a race or in a game.
import ./app { App }
import ./course { Course, contact_for, shade }
import ./crossings { Crossing }
import ./head { Contact }
import ./race { Race }
import ./rival
import ./snake { Snake }

pub type Player =
  // Sets off with `contact`, and taps it again `swing` ticks after each contact ends.
  | one_key(contact: Contact, swing: Int)
  // Keeps the same rhythm, with the key that the band shows for the steepest ground nearby.
  | band_keys(swing: Int)
  // Taps as the rival would.
  | rival
  // Sets off with `first`, lies in the shade until `delay` ticks are up, and then taps as the rival
  // would.
  | late_rival(first: Contact, delay: Size)
  // Taps each contact after each of the numbers of ticks that are listed with it.
  | scripted(List<(Contact, List<Int>)>)

// On Morning Ripples, these arrive after 286, 327 and 347 ticks.
pub const j_on_5 = Player.one_key(:short, 5)
pub const k_on_6 = Player.one_key(:medium, 6)
pub const k_on_7 = Player.one_key(:medium, 7)

// This is scorched there after 280.
pub const l_on_6 = Player.one_key(:long, 6)

// A tick of `k_on_6`'s race there.
pub type Tick = Int where 0 <= it < 327

// Returns what the player taps in the race's next tick.
pub fn Player.tap(self, current: Race) -> Contact? {
  match self {
    :one_key(contact, swing) => if is_due(current, swing) { contact } else { none }
    :band_keys(swing) => if is_due(current, swing) {
      contact_for(rival.coming_slope(current))
    } else {
      none
    }
    :rival => rival.tap(current)
    :late_rival(first, _) if current.ticks == 0 => first
    :late_rival(_, delay) => if current.ticks < delay { none } else { rival.tap(current) }
    :scripted(script) => script.first_where(((_, ticks)) => ticks.has(current.ticks))?.0
  }
}

// This counts from the last tap, so that a player can wait longer than the head can swing.
fn is_due(current: Race, swing: Int) -> Bool {
  for tick, tap in reverse current.taps {
    if tap is some(contact) { return current.ticks == tick + contact.ticks + swing }
  }

  true
}

// Returns the whole race.
pub fn Player.race(self, crossing: Crossing) -> Race {
  var current = Race.new(crossing.course())
  while current.outcome() is none { current.tick(@tap(current)) }
  current
}

// Returns the race after this many ticks, or as it ended if that was sooner.
pub fn Player.race_for(self, take course: Course, ticks: Size) -> Race {
  var current = Race.new(course)
  for _ in 0..ticks { current.tick(@tap(current)) }
  current
}

// Returns the same for each number of ticks that's wanted, up to `ticks` or the race's end.
pub fn Player.moments(
  self,
  take course: Course,
  ticks: Size,
  is_wanted: fn(Int) -> Bool,
) -> List<Race> {
  var current = Race.new(course), found = List<Race>()
  for so_far in 1..=ticks {
    current.tick(@tap(current))
    if not is_wanted(so_far) { continue }
    found.push(current)
    if current.outcome() is not none { break }
  }

  found
}

// Returns the taps of this many ticks, for a test that has no race to show the player. They're made
// in shade that's too wide to cross in that time, so no arrival or scorching cuts them short.
pub fn Player.taps(self, ticks: Size) -> List<Contact?> {
  current = @race_for(Course.new([shade(4 * ticks)]), ticks)
  expect current.ticks == ticks
  current.taps
}

// Returns the snake after each of those taps. With no race around it, it goes on when scorched.
pub fn Player.snakes(self, course: Course, ticks: Size) -> List<Snake> {
  var body = Snake.new(), history = List<Snake>()
  for tap in @taps(ticks) {
    body.step(course, tap)
    history.push(body)
  }

  history
}

// Plays one tick.
pub fn Player.step(self, edit game: App) {
  if @tap(game.race) is some(contact) { game.tap(contact) }
  game.tick()
}

// Plays on until the race is this many ticks in.
pub fn Player.play_to(self, edit game: App, ticks: Size) {
  while game.race.ticks < ticks { @step(edit game) }
}

// Plays on to the results.
pub fn Player.finish(self, edit game: App) {
  while game.stage is not :results { @step(edit game) }
}

// Starts the chosen course, and plays to its results.
pub fn Player.play(self, edit game: App) {
  game.start(game.crossing)
  @finish(edit game)
}

// Returns moments that are this many ticks apart, and between them have every kind of track.
// They're from a player who keeps the beat with the band's keys, one who misses it, and one who
// slips.
pub fn varied_moments(crossing: Crossing, ticks_apart: Size) -> List<Race> {
  [Player.band_keys(6), :band_keys(8), :one_key(:short, 6)].flat_map(player => {
    player.moments(crossing.course(), 480, ticks => ticks % ticks_apart == 0)
  })
}
