// These tests open whole games on a simulated machine, which keeps its files between them.
import unix { SignalKind }
import extra/tui
import server/scenarios {
  HostProcess, read_file_bytes, remove_file, start_command, wait, write_file,
}
import ./crossings { Crossing }
import ./keyboard { ctrl_c, escape, left, right }
import ./keys
import ./lettering { seconds }
import ./main
import ./pace { Pace }
import ./players { Player, j_on_5, k_on_6, k_on_7, l_on_6 }

const home_file = "home/.sidewinder-bests"

fn at_home(story: fn()) {
  scenarios.run(
    main.main,
    autostart: false,
    settings: ["HOME=home"],
    files: [("home/other", "")],
    story,
  )
}

// Keys are then typed between ticks, and never at the same moment as one. For speed, its terminal
// is tiny except while a test looks at it.
fn open_game(arguments: Str = "") -> HostProcess {
  game = start_command(arguments, has_terminal: true)
  wait(35ms)
  game.resize(1, 1)
  game
}

fn screen(game: HostProcess) -> Text {
  game.resize(80, 24)
  wait(10ms)
  var pane = tui.Pane.new(80, 24, 0)
  _ = pane.push(game.terminal_output().bytes)
  game.resize(1, 1)
  pane.frame(0).text()
}

// Returns the screen that they lead to.
fn press(game: HostProcess, typed: Str) -> Text {
  game.type_text(typed)
  wait(140ms)
  screen(game)
}

// Types the player's taps for this many ticks.
fn play(game: HostProcess, player: Player, pace: Pace, ticks: Size) {
  for tap in player.taps(ticks) {
    if tap is some(contact) { game.type_text("{keys.letter(contact)}") }
    wait(pace.tick_time)
  }
}

// Plays a race that's lined up, and returns its results.
fn finish(game: HostProcess, player: Player, pace: Pace, crossing: Crossing = :ripples) -> Text {
  play(game, player, pace, player.race(crossing).ticks + 20)
  screen(game)
}

// Returns the exit code, and what's printed once the terminal has been put back.
fn exit_of(game: HostProcess) -> (Int?, Text) {
  code = game.wait_for_exit(1s)
  output = game.terminal_output()
  printed = output.cut_text("\x1b[?1049l").1 else panic("the terminal wasn't put back")
  (code, printed.replace("\r", ""))
}

fn quit_by(game: HostProcess, key: Str) -> (Int?, Text) {
  game.type_text(key)
  exit_of(game)
}

fn quit(game: HostProcess) { expect quit_by(game, "q") == (0, "") }

// Returns the bests that a new game lists, at Full, Steady and Slow.
fn listed_bests(arguments: Str = "") -> List<Text> {
  game = open_game(arguments)
  listed = ["", left, left].map(key => {
    lines = press(game, key).lines()
    lines.filter_map(line => line.cut_text("best ").1.map(time => "{time.trim()}")).join(" ")
  })

  quit(game)
  copy listed
}

test "a best is saved as the snake arrives, and comes back whole after a kill" with scenarios {
  at_home(() => {
    first = open_game()
    expect not press(first, "\r").contains("ghost")
    play(first, k_on_6, :full, 327)
    expect screen(first).contains("Shade at last!")
    first.signal(:kill)
    expect listed_bests() == ["22.89s", "", ""]

    saved = read_file_bytes(home_file)
    second = open_game()
    expect press(second, "\r").contains("ghost ○ 22.89s")
    slower = finish(second, k_on_7, :full)
    expect slower.contains("This run   24.29s") and slower.contains("Your best  22.89s")

    // A tie has the same tallies and trail as the saved best.
    _ = press(second, "r")
    tie = finish(second, k_on_6, :full)
    expect not tie.contains("Your best yet!") and read_file_bytes(home_file) == saved
    expect tie.replace("This run ", "Your best").lines()[4..9] == slower.lines()[9..14]

    _ = press(second, "r")
    faster = finish(second, j_on_5, :full)
    expect faster.contains("Your best yet!") and faster.contains("Old best   22.89s")
    expect press(second, "r").contains("ghost ○ 20.02s")
    quit(second)
    expect listed_bests() == ["20.02s", "", ""]
  })
}

test "each course and pace keeps its own best, from one game to the next" with scenarios {
  at_home(() => {
    for (player, crossing, pace, choice) in [
      (j_on_5, Crossing.ripples, Pace.full, ""),
      (Player.one_key(:medium, 5), Crossing.saddle, Pace.full, "j"),
      (j_on_5, Crossing.pan, Pace.full, "jj"),
      (k_on_6, Crossing.saddle, Pace.steady, "j{left}"),
      (k_on_7, Crossing.pan, Pace.slow, "jj{left}{left}"),
    ] {
      game = open_game()
      _ = press(game, choice + "\r")
      _ = finish(game, player, pace, crossing)
      quit(game)
    }

    sixth = open_game()
    listed = ["", left, left].map(key => {
      press(sixth, key).lines()[1..6].map(line => "{(line.cut_text("best ").1 else "").trim()}")
    })

    expect listed == [
      ["20.02s", "29.26s", "28.00s", "", ""],
      ["", "44.00s", "", "", ""],
      ["", "", "61.18s", "", ""],
    ]

    expect press(sixth, "jj\r").contains("ghost ○ 61.18s")
    quit(sixth)
  })
}

test "two games open at once lose nothing" with scenarios {
  at_home(() => {
    games = [open_game(), open_game()]
    _ = press(games[0], "\r")
    _ = finish(games[0], j_on_5, :full)
    _ = press(games[1], "\r")
    _ = finish(games[1], k_on_6, :full)
    _ = press(games[1], "\x1b")
    _ = press(games[1], left + left + "\r")
    _ = finish(games[1], k_on_6, :slow)

    first = each(0, 1)
    quit(games[first])
    quit(games[1 - first])
    expect listed_bests() == ["20.02s", "", "45.78s"]
  })
}

test "the demonstration, a scorching and an abandoned race save nothing" with scenarios {
  at_home(() => {
    game = open_game()
    wait(Pace.full.time(310))
    _ = press(game, "jj\r")
    expect k_on_6.race(:pan).ticks == 395
    expect finish(game, k_on_6, :full, :pan).contains("This run   scorched")
    _ = press(game, escape)
    _ = press(game, "kk\r")
    play(game, k_on_6, :full, 160)
    _ = press(game, escape)
    quit(game)
    expect read_file_bytes(home_file) is none and listed_bests() == ["", "", ""]
  })
}

test "a race is saved at the pace of all its ticks, and one of mixed paces isn't" with scenarios {
  at_home(() => {
    game = open_game()
    _ = press(game, "\rp" + left + "p")
    expect finish(game, k_on_6, :steady).contains("Your best yet!")
    saved = read_file_bytes(home_file)

    // Its last tap is in tick 281, and it arrives in tick 286.
    _ = press(game, "rp" + left + "p")
    play(game, j_on_5, :slow, 283)
    expect press(game, "p" + right).contains("ghost ○ 32.70s")
    game.type_text("p")
    wait(3s)
    mixed = screen(game)
    expect mixed.contains("This run   28.60s") and mixed.contains("Your best  32.70s")
    expect mixed.contains("Mixed paces, so not a best")
    expect not mixed.contains("Your best yet!") and not mixed.contains("Not saved")
    expect press(game, "r").contains("ghost ○ 32.70s")
    quit(game)
    expect read_file_bytes(home_file) == saved and listed_bests() == ["", "32.70s", ""]
  })
}

test "a damaged or unreadable file is named in one line, and left as it was" with scenarios {
  at_home(() => {
    game = open_game("--bests good")
    _ = press(game, "\r")
    _ = finish(game, k_on_6, :full)
    quit(game)
    good = read_file_bytes("good") else panic("nothing was saved")
    expect read_file_bytes(home_file) is none

    write_file("hello", "hello")
    write_file("half", good[..good.size / 2])
    write_file("folder/file", "")
    for name in ["hello", "half", "folder"] {
      before = read_file_bytes(name)
      refused = open_game("--bests {name}")
      expect refused.wait_for_exit(1s) == 1 and read_file_bytes(name) == before
      printed = refused.terminal_output()
      expect printed.trim().lines().size == 1 and printed.contains(name)
      expect not printed.contains("\x1b")
    }
  })
}

test "a best that isn't saved lasts, and the next save that works includes it" with scenarios {
  at_home(() => {
    game = open_game("--bests later/bests")
    _ = press(game, "\r")
    expect finish(game, k_on_6, :full).contains("Not saved")
    expect press(game, "r").contains("ghost ○ 22.89s")

    write_file("later/other", "")
    _ = press(game, escape)
    _ = press(game, left + "\r")
    results = finish(game, k_on_6, :steady)
    expect results.contains("This run   32.70s") and not results.contains("Not saved")
    quit(game)
    expect listed_bests("--bests later/bests") == ["22.89s", "32.70s", ""]
  })
}

test "with no home folder and no file, a best isn't saved, and play goes on" with scenarios {
  scenarios.run(main.main, autostart: false, settings: each([], ["HOME="]), () => {
    game = open_game()
    _ = press(game, "\r")
    expect finish(game, j_on_5, :full).contains("Not saved")
    expect press(game, "r").contains("ghost ○ 20.02s")
    expect quit_by(game, "q") == (1, "sidewinder: your bests weren't saved\n")
  })
}

test "quitting as the snake arrives says that its best wasn't saved, and where" with scenarios {
  at_home(() => {
    (key, code) = each(("q", 1), (ctrl_c, 130))
    file = each("new/b", "new/my bests")
    game = open_game("--bests '{file}'")
    _ = press(game, "\r")
    play(game, k_on_6, :full, 327)
    expect screen(game).contains("Shade at last!")
    expect quit_by(game, key) == (code, "sidewinder: your bests weren't saved in {file}\n")
    expect read_file_bytes(file) is none
  })
}

test "quitting before any arrival prints nothing, even with nowhere to save" with scenarios {
  at_home(() => {
    (key, code) = each(("q", 0), (ctrl_c, 130))
    game = open_game("--bests new/b")
    _ = press(game, "\r")
    play(game, k_on_6, :full, 20)
    expect quit_by(game, key) == (code, "")
  })
}

test "all results say Not saved until a save works, as one may at a scorching" with scenarios {
  at_home(() => {
    game = open_game("--bests new/b")
    for player in [k_on_6, k_on_7] {
      _ = press(game, if player == k_on_6 { "\r" } else { "r" })
      expect finish(game, player, :full).contains("Not saved")
    }

    write_file("new/other", "")
    _ = press(game, "r")
    results = finish(game, l_on_6, :full)
    expect results.contains("This run   scorched") and not results.contains("Not saved")
    game.signal(:kill)
    expect listed_bests("--bests new/b") == ["22.89s", "", ""]
  })
}

test "quitting saves a best that couldn't be saved before, and prints nothing" with scenarios {
  at_home(() => {
    (key, code) = each(("q", 0), (ctrl_c, 130))
    game = open_game("--bests new/b")
    _ = press(game, "\r")
    expect finish(game, k_on_6, :full).contains("Not saved")
    write_file("new/other", "")
    expect quit_by(game, key) == (code, "")
    expect listed_bests("--bests new/b") == ["22.89s", "", ""]
  })
}

type Racer = j_on_5 | k_on_6 | k_on_7 | l_on_6

fn Racer.player(self) -> Player { [j_on_5, k_on_6, k_on_7, l_on_6][Int(self)] }

// How far a race is played before it's left.
type Reach = halfway | last_tick | results

data Round { racer: Racer, reach: Reach, can_save: Bool, leaves_by_list: Bool }

// Until it's mended, every save fails. A game that's already open still has its bests.
fn set_damaged(edit kept: List<u8>?, is_damaged: Bool) {
  contents = read_file_bytes(home_file)
  if contents != "damaged".bytes { kept = contents }
  if is_damaged { return write_file(home_file, "damaged") }
  if kept is some(good) { write_file(home_file, good) } else { remove_file(home_file) }
}

test "whichever saves fail, my best is saved when I quit, or else I'm told" (
  rounds: [Round; 3],
  can_save_at_last: Bool,
  by_ctrl_c: Bool,
) with scenarios {
  set_time_limit(120s)
  at_home(() => {
    game = open_game()
    var kept: List<u8>? = none, fastest: Size? = none, saved: Size? = none
    _ = press(game, "\r")
    for round in rounds {
      _ = press(game, if round.leaves_by_list { escape } else { "r" })
      if round.leaves_by_list { _ = press(game, "\r") }
      set_damaged(edit kept, not round.can_save)
      player = round.racer.player()
      whole = player.race(:ripples)
      play(game, player, :full, if round.reach is :halfway { 100 } else { whole.ticks })
      if round.reach is :halfway { continue }

      if whole.outcome() == :arrived { fastest = min(fastest else whole.ticks, whole.ticks) }
      if round.can_save { saved = fastest }
      if round.reach is :results {
        wait(Pace.full.time(20))
        expect screen(game).contains("Not saved") == (saved != fastest)
      }
    }

    set_damaged(edit kept, not can_save_at_last)
    if can_save_at_last { saved = fastest }
    (code, printed) = quit_by(game, if by_ctrl_c { ctrl_c } else { "q" })
    is_lost = saved != fastest
    expect printed
      == if is_lost { "sidewinder: your bests weren't saved in {home_file}\n" } else { "" }
    expect code == if by_ctrl_c { 130 } else if is_lost { 1 } else { 0 }

    set_damaged(edit kept, false)
    expect listed_bests() == [saved.map(ticks => seconds(Pace.full.time(ticks))) else "", "", ""]
  })
}

test "a slow try on quitting isn't cut short by a second Ctrl-C, or by a signal" with scenarios {
  at_home(() => {
    game = open_game("--bests new/b")
    _ = press(game, "\r")
    expect finish(game, k_on_6, :full).contains("Not saved")
    write_file("new/other", "")
    scenarios.set_disk_fault(:slow(200ms))
    game.type_text(ctrl_c)
    wait(100ms)
    expect game.exit_code() is none and not game.terminal_output().contains("\x1b[?1049l")

    is_signal = each(false, true)
    if is_signal { game.signal(:term) } else { game.type_text(ctrl_c) }
    expect game.wait_for_exit(5s) == if is_signal { 143 } else { 130 }
    scenarios.set_disk_fault(:ok)
    expect listed_bests("--bests new/b") == ["22.89s", "", ""]
  })
}

test "a signal ends the game with no further try at saving, and prints nothing" with scenarios {
  at_home(() => {
    game = open_game("--bests new/b")
    _ = press(game, "\r")
    expect finish(game, k_on_6, :full).contains("Not saved")
    write_file("new/other", "")

    // A terminal that's closed sends a hangup.
    (signal, code) = each((SignalKind.term, 143), (SignalKind.hup, 129))
    game.signal(signal)
    expect exit_of(game) == (code, "") and read_file_bytes("new/b") is none
  })
}

test "with nothing unsaved, neither a race's end nor quitting writes anything" with scenarios {
  at_home(() => {
    game = open_game()
    _ = press(game, "\r")
    _ = finish(game, k_on_6, :full)
    remove_file(home_file)
    _ = press(game, "r")
    expect not finish(game, each(k_on_7, l_on_6), :full).contains("Not saved")
    quit(game)
    expect read_file_bytes(home_file) is none
  })
}

test "whatever fails as a faster snake arrives, the saved bests are no worse" with scenarios {
  set_time_limit(120s)
  at_home(() => {
    game = open_game()
    _ = press(game, "\r")
    _ = finish(game, k_on_6, :full)
    _ = press(game, "r")

    // Its last tap is in tick 281, and it arrives in tick 286.
    play(game, j_on_5, :full, 283)
    simulate(() => wait(500ms))
    game.signal(:kill)
    expect listed_bests() is ["22.89s" | "20.02s", "", ""]
  })
}
