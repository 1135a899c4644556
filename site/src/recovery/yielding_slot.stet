// Once its save has failed, a slot takes no other tab's value, and won't save over one, until it's
// set. So every slot on this page needs bringing back in step, in one of this folder's two ways.
// This one just takes the other tab's value, which suits the logbook, the pace and the sound.
import json { Json }
import storage

// `saved` is the slot that has this key.
pub helper yielding_slot<T: Json + Copy + Owned>(
  key: Str,
  saved: storage.slot<T>,
  from_text: fn(Str) -> T?,
) {
  // Nothing reads this. Declaring it starts the watch, which hears what a failed slot ignores.
  live watcher = storage.watch(key, on.outside_change: catch_up())

  pub fn set(value: T) { saved.set(value) }

  pub fn catch_up() {
    if not saved.has_failed { return }
    text = Storage.get(:local, key) else return
    if from_text(text) is some(theirs) { saved.set(theirs) }
  }
}
