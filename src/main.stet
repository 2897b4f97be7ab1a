// sidewinder
//
// Runs the game on the terminal until the player quits.
import cli
import io
import screen_io { ScreenIo }
import settings
import system
import tasks
import terminal
import extra/term_ui as ui
import ./app { App }
import ./bests { Bests }
import ./bests_file
import ./palette { Colors, TerminalColors }
import ./saving
import ./view

// Cross scorching dunes by timing which parts of a snake touch the sand.
data Options {
  bests: cli.File?,  // keep your bests in FILE, and not in ~/.sidewinder-bests
}

Options is cli.Cli { bests as "--bests FILE" }

// Nothing else changes a file.
claim never uses files except [files.read, bests_file.save]

// How long the program has to finish after a signal such as SIGTERM.
const time_to_stop = 5s

type Exit = quit | ctrl_c | signal

// Takes over the terminal, runs the view until it ends, and then puts the terminal back.
fn run_on_screen(edit app: App, file: Path?) -> Exit {
  available = TerminalColors { support: terminal.palette(:output) }
  (exit, received) = terminal.full_screen(time_to_stop, screen => with ScreenIo = screen.io() {
    ending = ui.run(
      edit app,
      ui.Options { uses_mouse: false },
      (edit draft, edit provider) => with ui.View = edit provider, Colors = available {
        view.show(edit draft, file)
      },
    )

    if tasks.is_canceled() { return Exit.signal }

    // This may wait for another game. Once the terminal is back, a second Ctrl-C could cut it
    // short.
    saving.save_if_unsaved(edit app, file)
    if ending is :quit { Exit.quit } else { Exit.ctrl_c }
  })

  // If a signal stopped the program, it exits by that signal once main has returned.
  if received is some(signal) { Signals.exit_with_signal(signal) }
  exit
}

pub fn main() -> u8 {
  options = cli.read<Options>("sidewinder") catch e { return cli.report(e) }
  file = options.bests?.path() else settings.path("HOME/.sidewinder-bests")
  saved = if file is some(path) {
    bests_file.load(path) catch e {
      return match e {
        bests_file.Damaged(_) =>
          io.report(1, "sidewinder: {path}: this isn't a file of bests, or it's damaged")
        io.Error(reason) => io.report(1, "sidewinder: can't read your bests: {reason}")
      }
    }
  } else {
    Bests.new()
  }

  var app = App.new(:ripples, saved)
  exit = run_on_screen(edit app, file) catch e {
    return io.report(1, "sidewinder: can't use the terminal: {e}")
  }

  // 130 is how a shell reports Ctrl-C.
  match exit {
    :quit if app.saving is :saved => 0
    :quit => report_unsaved(1, file)
    :ctrl_c if app.saving is not :saved => report_unsaved(130, file)
    :ctrl_c | :signal => 130
  }
}

fn report_unsaved(code: u8, file: Path?) -> u8 {
  place = if file is some(path) { " in {path.display()}" } else { "" }
  io.report(code, "sidewinder: your bests weren't saved{system.unquoted_line(place)}")
}
