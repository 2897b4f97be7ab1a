import ./crossings { Crossing }
import ./players { k_on_6 }

test "a ghost that joins a race partway lies as its best did then, and goes on from there" {
  var best = Race.new(Crossing.ripples.course()), snakes: List<Snake> = [Snake.new()]
  while best.outcome() is none {
    best.tick(k_on_6.tap(best))
    snakes.push(best.snake)
  }

  // The best arrives after 327 ticks.
  ticks = each(0, 1, 100, 326, 327, 328, 1_000_000)
  var ghost = Ghost.new(Frozen.of(best), ticks)
  expect ghost.snake == snakes[min(ticks, 327)]
  ghost.tick()
  expect ghost.snake == snakes[min(ticks + 1, 327)]
}
