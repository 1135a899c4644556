// Her finished outings.
import json { Json }
import storage
import ./outing { Outing }
import ./shelf { Logged, Shelf, from_text, keys_from, shelf, to_text }

pub data Entry { ended: Moment, outing: Outing }
pub Entry is Json

pub Entry is Logged {
  fn has_rounds(self) -> Bool { not @outing.rounds.is_empty() }
}

// Every key of the logbook starts with this one.
const logbook_key = "logbook"

live saved_outings =
  storage.slot(logbook_key, Shelf<Entry> {}, from_text: from_text<Entry>, to_text: to_text<Entry>)

pub live outing_shelf = shelf(logbook_key, @saved_outings)

pub fn erase() {
  for key in keys_from(logbook_key) { _ = Storage.set(:local, key, none) }
  @outing_shelf.clear()
}
