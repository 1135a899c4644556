// Her finished outings, which are kept in the browser and shared by its tabs.
import json { Json }
import storage
import ./outing { Outing }

pub data Entry { ended: Moment, outing: Outing }
pub Entry is Json

data Logbook { entries: List<Entry> = [] }
Logbook is Json

live saved = storage.slot("logbook", Logbook {})

// The oldest is first.
pub live entries: List<Entry> = @saved.value.entries

pub fn add(entry: Entry) { @saved.change(it => it.entries.push(entry)) }

pub fn erase() { @saved.set(Logbook {}) }
