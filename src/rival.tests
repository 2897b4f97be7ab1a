import random
import ./crossings { Crossing }
import ./pace { Pace }
import ./players { Player }

// Plays as a person might, by the contact that's hinted. Each tap comes between `earliest` and
// `latest` ticks into the swing. Unlike `Player.band_keys`, it rests in the shade when it's hot.
fn play(crossing: Crossing, earliest: Int, latest: Int, seed: u64, only: Contact? = none) -> Race {
  var race = Race.new(crossing.course()), rng = random.new(seed), swing = earliest
  while race.outcome() is none and Pace.full.time(race.ticks) < 5m {
    is_due = match race.snake.head {
      :planted(_) => false
      :swinging(ticks) =>
        ticks >= swing and not (race.is_head_in_shade() and race.snake.heat() > 500)
      :resting => race.snake.heat() < 200 or not race.is_head_in_shade()
    }

    if is_due { swing = earliest + rng.below(latest - earliest + 1) }
    race.tick(if is_due { only else contact_for(coming_slope(race)) } else { none })
  }

  race
}

fn beats_rival(race: Race) -> Bool {
  race.outcome() == :arrived and race.ticks < Run.new(race.course).race.ticks
}

test "the rival crosses every course without missing a beat" {
  run = Run.new(each(Crossing.all).course())
  expect run.race.outcome() == :arrived and run.race.tally.rhythm() == 100
  expect run.column_after(0) < 0
  expect run.column_after(run.race.ticks + 99) == run.race.snake.middle_column()
}

test "a sharp rhythm beats the rival on every course" {
  expect beats_rival(play(each(Crossing.all), 5, 6, each(1, 2, 3)))
}

test "any rhythm on the beat gets across every course" {
  expect play(each(Crossing.all), 5, 7, each(1, 2, 3)).outcome() == :arrived
}

test "a ragged rhythm gets across the first courses, but loses" {
  race = play(each(Crossing.ripples, Crossing.saddle, Crossing.pan), 4, 9, each(1, 2, 3))
  expect race.outcome() == :arrived and not beats_rival(race)
}

test "no course is won by keeping to one contact" {
  expect not beats_rival(play(each(Crossing.all), 6, 6, 1, only: each(Contact.all)))
}

// The tail of a resting snake ends up ahead of its head, so a later stop can leave it in the sun.
test "ten players who stop as soon as the head is under a bush cool off, on each course with one" {
  var race = Race.new(each(Crossing.saddle, Crossing.pan, Crossing.wall, Crossing.noon).course())
  var rng = random.new(each(1..=10)), swing = 5
  while race.outcome() is none and not (race.head_column() > 0 and race.is_head_in_shade()) {
    tapped = Player.band_keys(swing).tap(race)
    if tapped is not none { swing = 5 + rng.below(3) }
    race.tick(tapped)
  }

  expect race.snake.heat() > 0
  for _ in 0..150 { race.tick(none) }
  expect race.outcome() is none and race.snake.heat() == 0
}

test "on The Wall, a snake that stops that soon can slip back into the sun, and need one more tap" {
  climb: List<(Contact, List<Int>)> = [
    (:short, [0, 9, 18, 27, 35, 42]),
    (:medium, [50, 61, 71]),
    (:long, [80, 93, 107, 119, 133, 146, 159, 172]),
    (:short, [185, 193]),
  ]

  wall = Crossing.wall.course()
  expect Player.scripted(climb).race_for(wall, 200).is_head_in_shade()
  stopped = Player.scripted(climb).race_for(wall, 300)
  expect stopped.outcome() == :scorched and stopped.ticks == 263
  rested = Player.scripted(climb + [(:short, [200])]).race_for(wall, 300)
  expect rested.outcome() is none and rested.ticks == 300 and rested.snake.heat() == 0
}
