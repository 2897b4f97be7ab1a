// Which screen is showing, and what each key does.
import extra/term_ui as ui
import extra/tui { Key }
import ./app { App }
import ./keys
import ./menu_screen
import ./race_screen
import ./results_screen
import ./saving

// This runs again after every key or timer, so the state changes only inside a handler. New
// bests are saved in `file`.
pub fn show(edit game: App, file: Path?) {
  if ui.every("tick", game.pace.tick_time) {
    game.tick()
    saving.save_if_due(edit game, file)
  }

  ui.intercept_keys(event => event is :key(key, :plain) and press(edit game, key))
  if ui.is_pressed(:char('q')) or ui.is_pressed(:char('Q')) { ui.quit() }
  ui.canvas((edit frame) => match game.stage {
    :choosing => menu_screen.draw(edit frame, game)
    :racing | :paused | :ending(_) => race_screen.draw(edit frame, game)
    :results => results_screen.draw(edit frame, game)
  })
}

// Returns false if the key does nothing here.
fn press(edit game: App, key: Key) -> Bool {
  match (game.stage, key) {
    (:choosing, :up | :char('k' | 'K')) => game.choose(game.crossing.after(-1))
    (:choosing, :down | :char('j' | 'J')) => game.choose(game.crossing.after(1))
    (:choosing | :paused, :left) => game.set_pace(game.pace.slower())
    (:choosing | :paused, :right) => game.set_pace(game.pace.faster())
    (:choosing, :enter | :char(' ')) => game.start(game.crossing)
    (:choosing, _) => return false
    (:results, :enter) => game.start(game.crossing.after(1))
    (_, :escape) => game.choose(game.crossing)
    (_, :char('r' | 'R')) => game.start(game.crossing)
    (_, :char('p' | 'P')) => game.toggle_pause()
    (_, :char(letter)) => game.tap(keys.contact(letter) else return false)
    else => return false
  }

  true
}
