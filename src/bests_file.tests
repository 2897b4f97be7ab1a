import system { FakeDisk }
import tasks
import ./crossings { Crossing }
import ./pace { Pace }
import ./players { Player, j_on_5, k_on_6, k_on_7 }

with Fs, Disk, FileInfo, FileControl = FakeDisk.new()

fn ripples_at(pace: Pace) -> Category { Category { crossing: :ripples, pace } }

fn bests_of(runs: [(Pace, Player)]) -> Bests {
  var all = Bests.new()
  for (pace, player) in runs {
    best = player.race(:ripples)
    if best.outcome() != :arrived { panic("only an arrival can be a best") }
    all.put(ripples_at(pace), best)
  }

  all
}

// The ticks of the saved bests at Slow, Steady and Full.
fn saved_ticks() -> List<Size?> {
  saved = load("bests")
  Pace.all.map(pace => saved.races.get(ripples_at(pace))?.ticks)
}

test "a missing file has no bests, and reading it makes nothing" {
  expect load(each("bests", "nowhere/bests")).races.is_empty() and Fs.files.is_empty()
}

test "every best comes back whole, on its own course and at its own pace" {
  var all = Bests.new()
  for crossing in Crossing.all {
    for pace in Pace.all {
      // Each lies in the first shade for a different time.
      best = Player.late_rival(:short, 31 + Int(pace)).race(crossing)
      all.put(Category { crossing, pace }, best)
    }
  }

  save("bests", all)
  expect load("bests") == all
}

test "the file keeps the faster at each pace, and what it's not offered" {
  save("bests", bests_of([(:slow, k_on_6), (:steady, k_on_6), (:full, k_on_6)]))
  save("bests", bests_of([(:steady, k_on_7), (:full, j_on_5)]))
  expect saved_ticks() == [327, 327, 286]
}

test "in a tie, the file keeps the one that it has" {
  // These wait for the same time in the first shade, after different taps.
  ties = [Contact.short, Contact.medium].map(contact => {
    bests_of([(:full, Player.late_rival(contact, 61))])
  })

  first = each(0, 1)
  save("bests", ties[first])
  before = (io.read("bests"), saved_ticks())
  save("other", ties[1 - first])
  expect load("other").races.get(ripples_at(:full))?.ticks == before.1[2] and ties[0] != ties[1]
  save("bests", ties[1 - first])
  expect io.read("bests") == before.0
}

test "a file that's cut short, added to or changed in any bit is damaged" {
  save("bests", bests_of([(:full, j_on_5)]))
  good = io.read("bests")
  expect decode(good) is not none and decode(good + [0]) is none
  for at in 0..good.size {
    expect decode(good[..at]) is none
    for bit in 0..8 {
      var changed = copy good
      changed[at] ^= 1 << bit
      expect decode(changed) is none
    }
  }
}

test "a damaged file, or one whose taps aren't exactly a crossing, is neither read nor replaced" {
  taps = k_on_6.race(:ripples).taps
  idle: List<Contact?> = [none]
  (crossing, wrong) = each(
    (Crossing.ripples, copy taps[..326]),
    (Crossing.ripples, taps + idle),
    (Crossing.ripples, idle + taps),
    (Crossing.pan, k_on_6.race(:pan).taps),
  )

  forged = encode(Saved { taps: Map.of_pairs([(Category { crossing, pace: :full }, wrong)]) })
  contents = each(forged, copy "hello".bytes, [])
  io.save("bests", contents)
  expect load("bests") fails Damaged {}
  expect save("bests", bests_of([(:slow, j_on_5)])) fails Damaged {}
  expect io.read("bests") == contents
}

test "games that save at the same time lose nothing" {
  games = [
    bests_of([(:full, j_on_5)]),
    bests_of([(:full, k_on_6), (:slow, k_on_6)]),
    bests_of([(:steady, k_on_7), (:slow, k_on_7)]),
  ]

  _ = simulate(only: [], () => tasks.map_index(3, i => save("bests", games[i])))
  expect saved_ticks() == [327, 347, 286]
}

test "if the power fails during a save, the file has the old bests or the new" {
  save("bests", bests_of([(:slow, k_on_6), (:full, k_on_6)]))
  Disk.power_loss_after = each(0..12)
  is_saved = {
    save("bests", bests_of([(:full, j_on_5)]))
    true
  } catch _ {
    false
  }

  Disk.restart(each(0..6))
  expect saved_ticks() == [327, none, 286] or (not is_saved and saved_ticks() == [327, none, 327])
}
