// One of the logbook's lists, which is kept in the browser and shared by its tabs.
import json { Json, RawJson }
import page
import storage
import ./recovery/yielding_slot { yielding_slot }

pub trait Logged: Json + Equal + Copy + Owned {
  // An entry with no rounds is never logged, so it must have lost them.
  has_rounds(self) -> Bool uses nothing
}

// An entry that can't be read is kept as it was written, so that a save doesn't lose it.
pub data Shelf<T> { entries: List<T> = [], damaged: List<RawJson> = [] }

pub Shelf<T: Json> is Json { skip damaged }

// In storage there's just one list, which has the damaged entries too.
data Stored { entries: List<RawJson> }
Stored is Json

pub fn from_text<T: Logged>(text: Str) -> Shelf<T>? {
  if read_strictly<Shelf<T>>(text) is some(whole) and whole.entries.all(it => it.has_rounds()) {
    return whole
  }

  sort_out<T>((try json.try_decode<Stored>(text)).entries)
}

pub fn to_text<T: Logged>(shelf: Shelf<T>) -> Text {
  json.encode(Stored { entries: shelf.damaged + shelf.entries.map(it => json.encode_raw(it)) })
}

pub fn sort_out<T: Logged>(written: [RawJson]) -> Shelf<T> {
  shelve(written, written.map(it => read_entry<T>(it)))
}

fn shelve<T: Equal + Copy + Owned>(written: [RawJson], readings: [T?]) -> Shelf<T> {
  require readings.size == written.size
  claim every at, it in written {
    if readings[at] is some(entry) { result.entries.has(entry) } else { result.damaged.has(it) }
  }

  claim result.entries.size + result.damaged.size == written.size

  var shelf = Shelf<T> {}
  for at, it in written {
    if readings[at] is some(entry) { shelf.entries.push(entry) } else { shelf.damaged.push(it) }
  }

  shelf
}

// Whether each entry is listed or kept as damaged, by its own text alone, and counted just once.
pub spec fn is_sorted_out<T: Logged>(shelf: Shelf<T>, written: [RawJson]) -> Bool {
  shelf.entries.size + shelf.damaged.size == written.size and every it in written {
    if read_entry<T>(it) is some(entry) { shelf.entries.has(entry) } else { shelf.damaged.has(it) }
  }
}

fn read_entry<T: Logged>(written: RawJson) -> T? {
  entry = try read_strictly<T>(written.text())
  if entry.has_rounds() { entry } else { none }
}

// Otherwise a misspelled field would silently take its default.
fn read_strictly<T: Json + Owned>(text: Str) -> T? {
  json.decode_saved<T>(text) catch _ { none }
}

pub fn keys_from(prefix: Str) -> List<Text> {
  Storage.keys(:local).filter(key => key.starts_with(prefix))
}

// `saved` is the slot that has this key.
pub helper shelf<T: Logged>(key: Str, saved: storage.slot<Shelf<T>>) {
  // An entry that couldn't be saved is added again later, so it needn't be kept here.
  live in_step = yielding_slot(key, saved, from_text<T>)

  // When the slot saves over text that it couldn't read, it sets that aside under this key.
  live unread_key = "{key}.unread"

  // An earlier version set the whole logbook aside for one damaged entry, so these are read too.
  var set_aside: List<Shelf<T>?> = read_set_aside()

  // Nothing reads this. Declaring it starts the watch, since the slot only hears of its own key.
  live watcher = storage.watch(@unread_key, on.outside_change: @set_aside = read_set_aside())
  live recovered = @set_aside.filter_map(it => it)

  // The oldest is first.
  pub live entries: List<T> = @recovered
      .flat_map(it => it.entries)
      .filter(entry => not saved.value.entries.has(entry))
    + saved.value.entries

  pub fn entries_with(waiting: [T]) -> List<T> {
    @entries + waiting.filter(entry => not @entries.has(entry))
  }

  pub live damaged_count = @recovered.sum(it => it.damaged.size) + saved.value.damaged.size

  // Whether there's stored text that can't be split into entries.
  pub live has_unreadable_text = saved.is_unreadable or @set_aside.any(it => it is none)

  pub live has_anything = not @entries.is_empty() or @damaged_count > 0 or @has_unreadable_text

  fn read_set_aside() -> List<Shelf<T>?> {
    keys_from(@unread_key).filter_map(it => Storage.get(:local, it)).map(text => from_text<T>(text))
  }

  // Returns whether the entry is safely stored. Adding it again changes nothing.
  pub fn add(entry: T) -> Bool {
    @in_step.catch_up()

    // The slot is about to set its text aside, so whatever it set aside last time has to make way.
    if saved.is_unreadable and Storage.get(:local, @unread_key) is some(earlier) {
      is_copied = Storage.set(:local, "{@unread_key}.{page.uuid()}", earlier)
      if is_copied { _ = Storage.set(:local, @unread_key, none) }
    }

    saved.change(it => if not it.entries.has(entry) { it.entries.push(entry) })
    @set_aside = read_set_aside()
    not saved.has_failed
  }

  // Forgets its entries, once their keys have been removed.
  pub fn clear() {
    saved.set(Shelf<T> {})
    @set_aside = read_set_aside()
  }
}
