// Which screen is showing, and what each key does.
import extra/term_ui as ui
import ./app { App }
import ./keys
import ./race_screen
import ./results_screen
import ./race { tick_time }

// This runs again after every key or timer, so the state changes only inside a handler.
pub fn show(edit game: App) {
  if ui.every("tick", tick_time) { game.tick() }
  ui.intercept_keys(event => {
    :key(:char(key), :plain) = event else return false
    game.tap(keys.contact(key) else return false)
    true
  })

  if ui.is_pressed(:char('p')) { game.toggle_pause() }
  if ui.is_pressed(:char('r')) { game.start(game.crossing) }
  if ui.is_pressed(:char('q')) { ui.quit() }
  ui.canvas((edit frame) => match game.stage {
    :racing | :paused | :ending(_) => race_screen.draw(edit frame, game)
    :results => results_screen.draw(edit frame, game)
  })
}
