// What the results tell the player to do better.
import ./race { Outcome, Race, Tally }

// This is counted in ticks, so that the advice is the same at any pace.
const few_backslides = 21

pub fn after(finished: Race) -> Str {
  first_that_fits(finished.tally, finished.outcome(), finished.course.has_bush())
}

// Missed beats and slides keep a snake in the sun, so they come before any advice on heat.
fn first_that_fits(tally: Tally, outcome: Outcome?, has_bush: Bool) -> Str {
  missed_over_a_fifth = tally.early + tally.late > tally.taps() / 5
  slid_back = tally.backslides > few_backslides
  slid_mostly_on_white = tally.steep_backslides > tally.backslides / 2

  if missed_over_a_fifth and tally.early > tally.late {
    "You're rushing. Let the head swing until it turns green."
  } else if missed_over_a_fifth {
    "You're dragging. Tap as the head slows, before it stops."
  } else if slid_back and slid_mostly_on_white {
    "On a white l! stretch, tap l early in the green."
  } else if slid_back {
    "Grip takes two strides to build, so change to the band's key before a climb."
  } else if outcome == :scorched and has_bush {
    "Contact soaks up heat. Use j wherever it holds, and rest under any bush."
  } else if outcome == :scorched {
    "Contact soaks up heat. Use j wherever it holds."
  } else {
    "A clean rhythm. To go faster, follow the band's keys, and slide down on j."
  }
}
