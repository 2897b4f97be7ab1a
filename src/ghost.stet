// A best, run again beside the player. It's only a snake, so it has no trail to leave tracks in.
import ./race { Race, snake_after }
import ./snake { Snake }

pub type Ghost {
  pub readonly best: Frozen<Race>,
  pub readonly ticks: Size = 0,
  pub readonly snake: Snake = Snake.new(),
}
  // It lies as the player's snake did after as many ticks of the best.
  claim @ticks <= @best.taps.size and @snake == snake_after(@best.course, @best.taps[..@ticks])

// Returns the ghost that's level in time with a race that's `ticks` in.
pub fn Ghost.new(take best: Frozen<Race>, ticks: Size) -> Ghost {
  claim identical(result.best, best) and result.ticks == min(ticks, best.ticks)

  var ghost = Ghost { best }
  while ghost.ticks < min(ticks, ghost.best.ticks) { ghost.tick() }
  ghost
}

// It stays where it finished.
pub fn Ghost.tick(edit self) {
  claim identical(@best, old @best) and @ticks == min(old @ticks + 1, @best.ticks)

  if @ticks == @best.ticks { return }
  @snake.step(@best.course, @best.taps[@ticks])
  @ticks += 1
}
