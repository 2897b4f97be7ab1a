import ./players { Player, Tick, j_on_5, k_on_6, k_on_7 }
import ./snake { Snake }

test "only a faster arrival replaces the best, and each course has its own" {
  var game = App.new(:ripples)
  Player.late_rival(:short, 40).play(edit game)
  first = game.race.ticks
  expect game.is_new_best() and game.best(:ripples) is none

  Player.late_rival(:short, each(40, 50)).play(edit game)
  expect not game.is_new_best()

  game.start(:ripples)
  expect game.best(:ripples)?.ticks == first
  Player.late_rival(:short, 30).finish(edit game)
  expect game.is_new_best() and game.best(:ripples)?.ticks == first

  game.start(:saddle)
  expect game.best(:ripples)?.ticks == first - 10 and game.best(:saddle) is none
}

test "a race that's scorched or given up is no best, however short" {
  var game = App.new(:ripples)
  game.start(:ripples)
  for _ in 0..5 {
    game.tap(:short)
    for _ in 0..8 { game.tick() }
  }

  if each(true, false) {
    while game.stage is not :results { game.tick() }
    expect game.race.outcome() == :scorched
  }

  game.start(:ripples)
  expect game.best(:ripples) is none
}

test "taps that run on past the finish don't dismiss the results" {
  var game = App.new(:ripples)
  Player.late_rival(:short, 1).play(edit game)
  game.tap(:short)
  game.toggle_pause()
  game.tick()
  expect game.stage is :results
}

test "the demonstration goes round again, and is never taken for the player's best" {
  var game = App.new(:ripples)
  while game.race.outcome() is none { game.tick() }
  if each(true, false) {
    game.tick()
    expect game.race.ticks == 0 and game.stage is :choosing
  }

  game.start(:ripples)
  expect game.best(:ripples) is none
}

test "each pace has its own best, and is compared with no other" {
  var game = App.new(:ripples)
  j_on_5.play(edit game)
  game.choose(:ripples)
  game.set_pace(:slow)
  k_on_6.play(edit game)
  expect game.is_new_best()

  game.choose(:ripples)
  for (pace, ticks) in [(Pace.slow, some(327)), (:steady, none), (:full, some(286))] {
    game.set_pace(pace)
    expect game.best(:ripples)?.ticks == ticks
  }
}

test "there's a ghost only in the player's race, and only of that course's best at that pace" {
  var game = App.new(:ripples)
  k_on_6.play(edit game)
  expect game.ghost is none
  game.start(:ripples)
  expect game.ghost?.best.ticks == 327
  game.choose(:ripples)
  expect game.ghost is none
  game.start(:saddle)
  expect game.ghost is none

  game.choose(:ripples)
  game.set_pace(:steady)
  game.start(:ripples)
  expect game.ghost is none
}

test "the ghost waits for the first tap, repeats the best, stands in a pause and stays at the end" {
  var game = App.new(:ripples), snakes: List<Snake> = [Snake.new()]
  game.start(:ripples)
  while game.stage is :racing {
    k_on_6.step(edit game)
    snakes.push(game.race.snake)
  }

  game.start(:ripples)
  for _ in 0..9 { game.tick() }
  (player, ticks) = each((k_on_7, 347), (k_on_6, 327), (j_on_5, 286))
  while game.stage is not :results {
    if game.race.ticks == 160 {
      game.toggle_pause()
      for _ in 0..9 { game.tick() }
      game.toggle_pause()
    }

    expect game.ghost?.snake == snakes[min(game.race.ticks, 327)]
    player.step(edit game)
  }

  expect game.race.ticks == ticks and game.is_new_best() == (ticks < 327)
  game.start(:ripples)
  expect game.ghost?.best.ticks == min(ticks, 327)
}

test "the same taps give the same race at any pace, with or without a ghost" (
  taps: List<Contact?>,
) {
  var alone = App.new(:ripples), haunted = App.new(:ripples)
  alone.start(:ripples)
  haunted.set_pace(:slow)
  j_on_5.play(edit haunted)
  haunted.start(:ripples)
  for tap in taps {
    if tap is some(contact) {
      alone.tap(contact)
      haunted.tap(contact)
    }

    alone.tick()
    haunted.tick()
  }

  expect haunted.race == alone.race
}

// Pauses, chooses each of these paces in turn while ticks go by, and goes on.
fn App.pause_for(edit self, paces: [Pace]) {
  @toggle_pause()
  for pace in paces {
    @set_pace(pace)
    @tick()
  }

  @toggle_pause()
}

// The ticks of the bests on Morning Ripples at Slow, Steady and Full.
fn App.best_ticks(self) -> List<Size?> {
  all = @bests_so_far()
  Pace.all.map(pace => all.races.get(Category { crossing: :ripples, pace })?.ticks)
}

test "a race with even one tick at another pace is a best at neither, and the next one can be" {
  var game = App.new(:ripples)
  has_best = each(false, true)
  if has_best { k_on_7.play(edit game) }
  game.note_save(true)
  before = game.best_ticks()

  // The ticks from `start` up to `end` are at Slow, and it arrives after 327.
  (start, end) = each((0, 1), (0, 326), (1, 327), (100, 101), (326, 327))
  game.start(:ripples)
  k_on_6.play_to(edit game, start)
  game.pause_for([:slow])
  k_on_6.play_to(edit game, end)
  game.pause_for([:full])
  k_on_6.finish(edit game)
  expect game.race == k_on_6.race(:ripples) and game.pace == if end == 327 { :slow } else { :full }
  expect not game.is_new_best() and game.saving is :saved and game.best_ticks() == before

  k_on_6.play(edit game)
  expect game.is_new_best()
}

test "a pace that had no tick of the race doesn't keep it from being a best" {
  var game = App.new(:ripples)
  game.start(:ripples)
  for _ in 0..9 { game.tick() }

  // This tap waits through the pause, and so sets off at Slow.
  if each(false, true) { game.tap(:medium) }
  game.pause_for([:steady, :slow])
  k_on_6.play_to(edit game, 100)
  game.pause_for([:steady, :full])
  game.pause_for([:slow])
  k_on_6.finish(edit game)
  expect game.saving is :due and game.best_ticks() == [327, none, none]
}

test "a pause brings in the new pace's ghost, level in time, or where it finished" {
  var game = App.new(:ripples)
  j_on_5.play(edit game)
  game.choose(:ripples)
  game.set_pace(:slow)
  k_on_6.play(edit game)

  game.start(:ripples)
  ticks = each(0, 100, 300, 340)
  k_on_7.play_to(edit game, ticks)
  for (pace, player) in [(Pace.full, j_on_5), (Pace.slow, k_on_6)] {
    game.pause_for([:steady])
    expect game.ghost is none
    game.pause_for([pace])

    var best = Race.new(Crossing.ripples.course())
    for _ in 0..game.race.ticks { best.tick(player.tap(best)) }
    expect game.ghost?.snake == best.snake
    k_on_7.step(edit game)
    best.tick(player.tap(best))
    expect game.ghost?.snake == best.snake
  }
}

test "however the pace is changed, the race is the same, and is a best only if it kept to one" (
  pauses: List<(Tick, List<Pace>)>,
) {
  var game = App.new(:ripples), tick_paces = List<Pace>()
  game.start(:ripples)
  for tick in 0..327 {
    for (at, paces) in pauses {
      if at == tick { game.pause_for(paces) }
    }

    tick_paces.push(game.pace)
    k_on_6.step(edit game)
  }

  expect game.race == k_on_6.race(:ripples)
  for pace in Pace.all {
    expect game.best_ticks()[Int(pace)]
      == if tick_paces.all(ran => ran == pace) { 327 } else { none }
  }
}
