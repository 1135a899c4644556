// Hands finished ventures to the logbook, and erases them, whether they've reached it or not.
import ./game
import ./logbook { outings_among, trials_among }

// The logbook also lists whatever is waiting for room in it.
pub live outings = logbook.outing_shelf.entries_with(outings_among(game.progress.unlogged))
pub live trials = logbook.trial_shelf.entries_with(trials_among(game.progress.unlogged))

// A venture goes into the logbook the moment that it's over, in case she never opens its card. If
// there's no room, it's tried again as each tab opens.
pub fn log_finished() {
  // Until its end is saved, another tab could end it too.
  if not game.stored.is_saved { return }

  // Outings go first, in case there's room for only some.
  for entry in game.progress.unlogged.sorted_by(it => it.kind() == :trial) {
    if logbook.add(entry) { game.stored.change(it => it.forget([entry])) }
  }
}

task log_leftovers { log_finished() }

pub fn erase_all() {
  logbook.erase()
  game.stored.change(it => it.forget(copy it.unlogged))
}
