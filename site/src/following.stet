// Once its save has failed, a slot takes no other tab's value, and won't save over one, until it's
// set. So every slot on this page needs something to bring it back in step.
import json { Json }
import storage

// For a slot that has nothing of its own worth keeping. `saved` is the slot that has this key.
pub helper follower<T: Json + Copy + Owned>(
  key: Str,
  saved: storage.slot<T>,
  from_text: fn(Str) -> T?,
) {
  live other_tabs = storage.watch(key, on.outside_change: catch_up())

  pub fn set(value: T) { saved.set(value) }

  pub fn catch_up() {
    if not saved.has_failed { return }
    text = Storage.get(:local, key) else return
    if from_text(text) is some(theirs) { saved.set(theirs) }
  }
}
