// Choosing the pace in the list of courses, and changing it in a pause.
import extra/tui { Frame }
import ./frames { cells }
import ./keyboard { escape, left, right }
import ./players { Tick, j_on_5, k_on_6, k_on_7, l_on_6 }
import ./sessions { Game }

const usual_pause = "Paused. ← → change the pace. Tap to go on."
const mixed_pause = "Paused. Mixed paces can't be a best. ← → change the pace. Tap to go on."
const mixed_result = "Mixed paces, so not a best"

fn differing_rows(a: Frame, b: Frame) -> List<Int> {
  (these, those) = (cells(a), cells(b))
  List.filled_by(a.rows, row => row).filter(row => these[row] != those[row])
}

// Where the pace can be changed, and how long it lasts.

test "Left and Right change the pace in the list, stop at the ends, and do nothing in a race" {
  var game = Game()
  game.press(escape)
  expect game.heading().ends_with("pace Full")
  for (key, title) in [(right, "Full"), (left, "Steady"), (left, "Slow"), (left, "Slow")] {
    game.press(key)
    expect game.heading().ends_with("pace {title}")
  }

  game.press("\r" + right + "p" + "p" + right)
  expect game.heading().starts_with("Morning Ripples  Slow ")
  game.finish(:rival)
  game.press(right)
  expect game.heading().starts_with("Morning Ripples  Slow ")
  game.press("\r")
  expect game.heading().starts_with("The Saddle  Slow ")

  game.press(escape)
  for title in ["Steady", "Full"] {
    game.press(right)
    expect game.heading().ends_with("pace {title}")
  }
}

test "in a pause, Left and Right change the pace, the times and the notice, and nothing else" {
  var game = Game()
  game.play_to(k_on_6, 100)
  game.press("p")
  paused = game.render()
  expect paused.text().lines()[2].trim() == "Paused. ← → change the pace. Tap to go on."
  expect game.heading().ends_with(" 7.00s   rival ▽ 20.79s")
  for (key, title, times) in [
    (right, "Full", "7.00s   rival ▽ 20.79s"),
    (left, "Steady", "10.00s   rival ▽ 29.70s"),
    (left, "Slow", "14.00s   rival ▽ 41.58s"),
    (left, "Slow", "14.00s   rival ▽ 41.58s"),
    (right, "Steady", "10.00s   rival ▽ 29.70s"),
  ] {
    game.press(key)
    game.wait(3)
    expect game.heading().starts_with("Morning Ripples  {title} ")
    expect game.heading().ends_with(" {times}")

    // The longer notice covers more of the sky.
    (now, was) = (cells(game.render()), cells(paused))
    expect game.state.stage is :paused and now[1] == was[1] and now[3..] == was[3..]
    if title == "Full" {
      expect now[2] == was[2]
    } else {
      expect game.render().text().lines()[2].trim() == mixed_pause
      expect now[2][..2] == was[2][..2] and now[2][77..] == was[2][77..]
    }
  }
}

test "Left does nothing while lined up, racing, arriving or on the results" {
  var game = Game()
  for (ticks, shown) in [(0, "to set off"), (100, "7.00s"), (327, "Shade at last!")] {
    k_on_6.play_to(edit game.state, ticks)
    game.press(left)
    expect game.render().text().contains(shown) and game.state.pace is :full
  }

  // A race that's over can't be paused.
  game.press("p" + left)
  _ = game.results(k_on_6)
  game.press(left + "p" + left)
  expect game.heading().starts_with("Morning Ripples  Full ") and game.state.stage is :results
}

test "a pause's pace lasts through a scorching, a restart, the next course and the list" {
  var game = Game()
  game.state.start(:pan)
  k_on_6.play_to(edit game.state, 200)
  game.press("p" + left + "p")
  game.play_to(k_on_6, 395)
  expect game.render().text().contains("Scorched!") and game.heading().contains(" 39.50s ")
  expect game.state.race == k_on_6.race(:pan)

  _ = game.results(k_on_6)
  (key, title) = each(("r", "Ironstone Pan"), ("\r", "The Wall"))
  game.press(key)
  expect game.heading().starts_with("{title}  Steady ") and game.state.race.ticks == 0
  game.press(escape)
  expect game.heading().ends_with("pace Steady")
}

// What follows the pace.

test "the demonstration runs at the chosen pace" {
  (lefts, ticks) = each((0, 20), (1, 14), (2, 10))
  var game = Game()
  game.press(escape)
  game.press(left.repeat(lefts))
  for _ in 0..140 {
    game.session.advance(10ms)
    _ = game.render()
  }

  expect game.state.race.ticks == ticks
}

test "the race and the list show real times, and the list only the chosen pace's bests" {
  var game = Game()
  game.press(escape)
  game.press(left + "\rk")
  game.wait(5)
  expect game.heading().ends_with(" 0.50s   rival ▽ 29.70s")

  k_on_6.play(edit game.state)
  game.press(escape)
  expect game.render().text().lines()[1].contains("best 32.70s")
  game.press(each(left, right))
  expect not game.render().text().contains("best")
}

test "after a pause, ten ticks take ten times the new pace's length" {
  (before, keys, tick_ms) =
    each(("", left + left, 140), ("", left, 100), (left + left, right + right, 70))

  var game = Game()
  game.press(escape)
  game.press(before + "\r")
  game.play_to(k_on_6, 100)
  game.press("p" + keys)
  game.wait(each(0, 3))
  game.press(each("p", "k"))

  var tick_times = List<Int>()
  for step in 1..=tick_ms {
    game.session.advance(10ms)
    _ = game.render()
    if game.state.race.ticks > 100 + tick_times.size { tick_times.push(step * 10) }
  }

  expect game.state.race.ticks == 110
  for i in 1..10 { expect tick_times[i] - tick_times[i - 1] == tick_ms }
}

test "the ghost and the results are those of the pace that was chosen in a pause" {
  var game = Game(), ghostless = Game(), slow = Game()
  j_on_5.play(edit game.state)
  game.press("rp" + left + left)
  k_on_6.play(edit game.state)
  game.press("rp" + right + right + "p")
  game.play_to(k_on_7, 100)
  game.press("p")
  expect game.heading().contains("ghost ○ 20.02s")

  game.press(left)
  k_on_7.play_to(edit ghostless.state, 100)
  ghostless.press("p" + left)
  expect not game.render().text().contains("○")
  expect cells(game.render()) == cells(ghostless.render())

  // It's drawn just as in a race that was at Slow all along, but for the words about mixed paces.
  game.press(left)
  slow.press("p" + left + left)
  k_on_6.play(edit slow.state)
  slow.press("r")
  k_on_7.play_to(edit slow.state, 100)
  slow.press("p")
  expect game.heading().ends_with(" 14.00s   ghost ○ 45.78s   rival ▽ 41.58s")
  expect game.state.ghost?.snake == k_on_6.race_for(game.state.race.course, 100).snake
  expect differing_rows(game.render(), slow.render()) == [2]
  expect game.render().text().contains(mixed_pause) and slow.render().text().contains(usual_pause)

  game.press("p")
  slow.press("p")
  results = game.results(k_on_7)
  expect game.state.race.ticks == 347 and game.heading().starts_with("Morning Ripples  Slow ")
  for caption in ["This run   48.58s", "Your best  45.78s", "Rival      41.58s"] {
    expect results.text().contains(caption)
  }

  expect differing_rows(results, slow.results(k_on_7)) == [21]
  expect results.text().lines()[21].contains(mixed_result)
}

// Changes that don't mix paces.

test "a pace that's chosen in a pause before the first tap is as if chosen in the list" {
  var game = Game(), listed = Game()
  game.press("p" + left + left + "p")
  listed.press(escape)
  listed.press(left + left + "\r")
  results = game.results(k_on_6)
  expect results.text().contains("This run   45.78s") and results.text().contains("Your best yet!")
  expect cells(results) == cells(listed.results(k_on_6)) and game.state == listed.state
}

test "a change of pace before the first tap isn't called mixed" {
  var game = Game()
  game.press("p" + left)
  expect game.render().text().contains(usual_pause)
  game.press("p")
  expect not game.results(k_on_6).text().contains("Mixed")
}

test "a change of pace that's undone in the same pause is as if I had only paused" {
  var game = Game(), only_paused = Game()
  game.play_to(k_on_6, 100)
  game.press("p" + left)
  game.wait(3)
  game.press(right + "p")
  only_paused.play_to(k_on_6, 100)
  only_paused.press("pp")
  results = game.results(k_on_6)
  expect results.text().contains("This run   22.89s") and results.text().contains("Your best yet!")
  expect cells(results) == cells(only_paused.results(k_on_6)) and game.state == only_paused.state
}

// Mixed paces.

test "a pause warns that a change of pace costs the best, and the results say that it did" {
  var game = Game()
  k_on_7.play(edit game.state)
  game.press("rp" + left + left + "p")
  j_on_5.play_to(edit game.state, 280)
  for (key, notice) in [("p", usual_pause), (right, mixed_pause), (left, usual_pause)] {
    game.press(key)
    expect game.render().text().contains(notice)
  }

  game.press(right + right + "p")
  results = game.results(j_on_5).text()
  expect results.contains("This run   20.02s") and results.contains("Your best  24.29s")
  expect results.contains(mixed_result)
}

test "a race that's already mixed is warned of that at either of its paces" {
  var game = Game()
  k_on_6.play_to(edit game.state, 100)
  game.press("p" + left + "p")
  k_on_6.play_to(edit game.state, 200)
  for key in ["p", right] {
    game.press(key)
    expect game.render().text().contains(mixed_pause)
  }
}

// For speed, only the pauses and the results are drawn.
test "however the pace is changed, I'm warned before a best is lost, and told why after" (
  pauses: List<(Tick, Pace)>,
) {
  var game = Game(), tick_paces = Set<Pace>()
  for tick in 0..327 {
    for (at, pace) in pauses {
      if at != tick { continue }
      game.state.toggle_pause()
      game.state.set_pace(pace)
      would_mix = tick_paces.union(Set.of([pace])).size > 1
      expect game.render().text().contains(if would_mix { mixed_pause } else { usual_pause })
      game.state.toggle_pause()
    }

    tick_paces.add(game.state.pace)
    k_on_6.step(edit game.state)
  }

  // It's the first arrival, so it's either a best or explained.
  results = game.results(k_on_6).text()
  expect results.contains(mixed_result) == (tick_paces.size > 1)
  expect results.contains(mixed_result) != results.contains("Your best yet!")
}

test "an arrival's words about mixed paces hide nothing, and a scorching has none" {
  (player, is_saved) = (each(k_on_7, l_on_6), each(true, false))
  screens = [Pace.slow, Pace.steady].map(first_pace => {
    var game = Game()
    game.press("p" + left)
    k_on_6.play(edit game.state)
    game.state.note_save(is_saved)
    game.press("rp")
    game.state.set_pace(first_pace)
    game.press("p")
    player.play_to(edit game.state, 100)
    game.press("p" + right + right + left + "p")
    player.finish(edit game.state)
    game.state.note_save(is_saved)
    game.render().text()
  })

  (mixed, unmixed) = (screens[0], screens[1])
  expect mixed.contains(mixed_result) == (player == k_on_7)
  expect mixed.contains("Not saved") != is_saved
  expect mixed.replace(mixed_result, "").lines().map(line => line.trim_end())
    == unmixed.lines().map(line => line.trim_end())
}
