// When the game's bests are saved, and what it makes of a save that fails. bests_file.stet has the
// file itself.
import ./app { App }
import ./bests_file

// This follows every tick, so a new best is saved before the player sees that it has arrived.
pub fn save_if_due(edit game: App, file: Path?) {
  if game.saving is :due { save(edit game, file) }
}

// This is the last try, as the player quits.
pub fn save_if_unsaved(edit game: App, file: Path?) {
  if game.saving is not :saved { save(edit game, file) }
}

// Tries to save all of the game's bests. Play goes on, whatever goes wrong.
fn save(edit game: App, file: Path?) {
  // They count as saved only if they really were.
  claim (game.saving is :saved) == (bests_file.save returned _)
  claim before bests_file.save(_, ours) { identical(ours, (old game).bests_so_far()) }

  path = file else return game.note_save(false)
  bests_file.save(path, game.bests_so_far()) catch _ { return game.note_save(false) }
  game.note_save(true)
}
