// A best, run again beside the player. It's only a snake, so it has no trail to leave tracks in.
import ./race { Race, snake_after }
import ./snake { Snake }

pub type Ghost {
  pub readonly best: Frozen<Race>,
  pub readonly ticks: Size = 0,
  pub readonly snake: Snake = Snake.new(),
}
  // It lies as the player's snake did after as many ticks of the best.
  claim @ticks <= @best.taps.size and @snake == snake_after(@best.course, @best.taps[..@ticks])

pub fn Ghost.new(take best: Frozen<Race>) -> Ghost { Ghost { best } }

// It stays where it finished.
pub fn Ghost.tick(edit self) {
  claim identical(@best, old @best) and @ticks == min(old @ticks + 1, @best.ticks)

  if @ticks == @best.ticks { return }
  @snake.step(@best.course, @best.taps[@ticks])
  @ticks += 1
}
