// Her finished outings, which are kept in the browser and shared by its tabs.
import json { Json, RawJson }
import page
import storage
import ./outing { Outing }

pub data Entry { ended: Moment, outing: Outing }
pub Entry is Json

// An entry that can't be read is kept as it was written, so that a save doesn't lose it.
data Logbook { entries: List<Entry> = [], damaged: List<RawJson> = [] }

Logbook is Json { skip damaged }

// In storage there's just one list, which has the damaged entries too.
data Stored { entries: List<RawJson> }
Stored is Json

fn from_text(text: Str) -> Logbook? {
  if read_strictly<Logbook>(text) is some(whole) and whole.entries.all(has_rounds) { return whole }
  sort_out((try json.try_decode<Stored>(text)).entries)
}

fn to_text(logbook: Logbook) -> Text {
  json.encode(Stored { entries: logbook.damaged + logbook.entries.map(it => json.encode_raw(it)) })
}

fn sort_out(written: [RawJson]) -> Logbook {
  // One damaged entry never hides another, and none is dropped or counted twice.
  claim every it in written {
    if read_entry(it) is some(entry) { result.entries.has(entry) } else { result.damaged.has(it) }
  }

  claim result.entries.size + result.damaged.size == written.size

  var logbook = Logbook {}
  for it in written {
    if read_entry(it) is some(entry) {
      logbook.entries.push(entry)
    } else {
      logbook.damaged.push(it)
    }
  }

  logbook
}

fn read_entry(written: RawJson) -> Entry? {
  entry = try read_strictly<Entry>(written.text())
  if has_rounds(entry) { entry } else { none }
}

// Otherwise a misspelled field would silently take its default.
fn read_strictly<T: Json + Owned>(text: Str) -> T? {
  json.decode_saved<T>(text) catch _ { none }
}

// An outing with no rounds is never logged, so it must have lost them.
fn has_rounds(entry: Entry) -> Bool { not entry.outing.rounds.is_empty() }

const logbook_key = "logbook"

// When the slot saves over text that it couldn't read, it sets that aside under this key.
const unread_key = "logbook.unread"

live saved = storage.slot(logbook_key, Logbook {}, from_text: from_text, to_text: to_text)

// An earlier version set the whole logbook aside for one damaged entry, so these are read too.
var set_aside: List<Logbook?> = read_set_aside()
live other_tabs = storage.watch(unread_key, on.outside_change: @set_aside = read_set_aside())
live recovered = @set_aside.filter_map(it => it)

// The oldest is first.
pub live entries: List<Entry> = @recovered
    .flat_map(it => it.entries)
    .filter(entry => not @saved.value.entries.has(entry))
  + @saved.value.entries

pub live damaged_count = @recovered.sum(it => it.damaged.size) + @saved.value.damaged.size

// Whether there's stored text that can't be split into entries.
pub live has_unreadable_text = @saved.is_unreadable or @set_aside.has(none)

pub live has_anything = not @entries.is_empty() or @damaged_count > 0 or @has_unreadable_text

fn keys_from(prefix: Str) -> List<Text> {
  Storage.keys(:local).filter(key => key.starts_with(prefix))
}

fn read_set_aside() -> List<Logbook?> {
  keys_from(unread_key).filter_map(key => Storage.get(:local, key)).map(text => from_text(text))
}

// Returns whether the entry is safely stored. Adding it again changes nothing.
pub fn add(entry: Entry) -> Bool {
  // The slot is about to set its text aside, so whatever it set aside last time has to make way.
  if @saved.is_unreadable and Storage.get(:local, unread_key) is some(earlier) {
    is_copied = Storage.set(:local, "{unread_key}.{page.uuid()}", earlier)
    if is_copied { _ = Storage.set(:local, unread_key, none) }
  }

  @saved.change(it => if not it.entries.has(entry) { it.entries.push(entry) })
  @set_aside = read_set_aside()
  not @saved.has_failed
}

pub fn erase() {
  for key in keys_from(logbook_key) { _ = Storage.set(:local, key, none) }
  @saved.set(Logbook {})
  @set_aside = read_set_aside()
}
