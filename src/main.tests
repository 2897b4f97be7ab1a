// These tests run the real main on a fake terminal. Time is simulated, so waiting takes no time.
import sockets { FakeSignals }
import system { FakeEnv, FakeLog, FakeStdin, FakeStdout }
import unix { FakeTerminal }
import extra/tui
import ./frames { cells }
import ./keyboard { ctrl_c, escape, left }
import ./keys
import ./players { Player }

with Env = FakeEnv.new(),
  Log = FakeLog.new(),
  Signals = FakeSignals.new(),
  Stdin = FakeStdin { input: [], stays_open: true },
  Stdout, Console = FakeStdout.new(),
  Terminal = FakeTerminal.new()

test "q quits, and the terminal is put back" {
  // If the q were lost, the program would rightly keep running.
  run_as_written()
  Stdin.after(1s, "\rk")
  Stdin.after(2s, each("q", "Q"))
  expect main() == 0 and Terminal.mode is :normal
  expect Stdout.out.contains("quit")
}

test "a whole race is played in real time at each pace, and its results are shown" {
  run_as_written()
  (lefts, tick_time) = each((0, 70ms), (1, 100ms), (2, 140ms))
  Stdin.after(10ms, left.repeat(lefts) + "\r")

  // Type the rival's taps, each halfway through the tick before it's due. The first tick was
  // timed before the pace was changed.
  rehearsal = Player.rival.race(:ripples)
  for tick, tap in rehearsal.taps {
    if tap is some(contact) {
      Stdin.after(70ms + tick_time * tick + tick_time / 2, "{keys.letter(contact)}")
    }
  }

  Stdin.after(tick_time * rehearsal.ticks + 3s, "q")

  // There's no home folder to save the best in.
  expect main() == 1 and Log.lines == ["sidewinder: your bests weren't saved"]
  expect Stdout.out.contains("A dead heat.")
}

test "Ctrl-C isn't a success" {
  run_as_written()
  Stdin.after(1s, ctrl_c)
  expect main() == 130
}

test "the terminal is put back after SIGTERM" {
  run_as_written()  // If the signal were lost, the program would rightly keep running.
  Signals.after(1s, :term)
  _ = main()
  expect Terminal.mode is :normal and Signals.exit_signal == :term
}

test "it says so if there's no terminal" {
  Terminal.attached = false
  expect main() == 1 and Log.lines.any(line => line.contains("can't use the terminal"))
}

test "on a terminal with 16 colors, the rival's clean trail isn't drawn in the red of a skid" {
  run_as_written()
  Env.vars["TERM"] = "xterm"

  // Two strides put the tail on the sand, and lying there ends the race.
  Stdin.after(10ms, "\rj")
  Stdin.after(600ms, "j")
  Stdin.after(15s, "q")
  expect main() == 0

  screen = last_screen()
  expect screen.text().lines()[11].starts_with(" Rival")
  expect cells(screen)[12].count(cell => cell.color == :red) == 0
}

fn last_screen() -> tui.Frame {
  var screen = tui.Pane.new(80, 24, 0)
  (until_exit, _) = Stdout.out.cut_bytes("\x1b[?1049l")
  _ = screen.push(until_exit)
  screen.frame(0)
}

test "a key with Alt leaves a paused race as it was, and Esc alone then shows the list" {
  run_as_written()
  Stdin.after(10ms, "\rk")
  Stdin.after(385ms, "p")
  for i, key in ["b", "q", "j", left] { Stdin.after(1s + 200ms * i, "\x1b{key}") }
  is_left = each(false, true)
  if is_left { Stdin.after(2s, escape) }
  Stdin.after(3s, ctrl_c)
  expect main() == 130

  lines = last_screen().text().lines().map(line => "{line.trim()}")
  if is_left {
    expect lines[1].starts_with("> Morning Ripples")
  } else {
    expect lines[0].starts_with("Morning Ripples  Full ") and lines[0].contains(" 0.35s ")
    expect lines[2].starts_with("Paused.")
  }
}

// Every key that types a byte, and the arrows in both of their forms. Esc itself is left out, since
// with Alt it can't be told from two presses.
fn keys_with_alt() -> List<Text> {
  var found = List<Text>()
  for byte in 1..=127 {
    if byte != 27 { found.push("\x1b{Char(u8(byte))}") }
  }

  for arrow in "ABCD".chars {
    found.extend(["\x1b\x1b[{arrow}", "\x1b\x1bO{arrow}", "\x1b[1;3{arrow}"])
  }

  found
}

// Returns all that's drawn in a game that's given these keys, a tick apart from `start` on.
fn drawn_with(lead_in: [(Duration, Str)], start: Duration, typed: [Text]) -> List<u8> {
  for (time, key) in lead_in { Stdin.after(time, key) }
  for i, key in typed { Stdin.after(start + 70ms * i, key) }
  Stdin.after(start + 12s, ctrl_c)
  before = Stdout.out.size
  expect main() == 130
  copy Stdout.out[before..]
}

test "no key with Alt changes anything, on any screen" {
  run_as_written()
  lead_in: List<(Duration, Str)> = each(
    [],                             // the list
    [(10ms, "\r")],                 // lined up
    [(10ms, "\rj"), (600ms, "p")],  // paused
    [(10ms, "\rj"), (600ms, "j")],  // racing, and then scorched and the results
  )

  start = each(1s, 15s)
  expect drawn_with(lead_in, start, keys_with_alt()) == drawn_with(lead_in, start, [])
}
