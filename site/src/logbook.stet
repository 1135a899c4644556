// Her finished outings and trials. Each kind has its own list, so that damage to a trial can never
// hide an outing.
import json { Json, RawJson }
import storage
import ./outing { Outing }
import ./round { Round }
import ./shape { Shape }
import ./shelf { Logged, Shelf, from_text, is_sorted_out, keys_from, shelf, sort_out, to_text }
import ./trial { Trial }
import ./venture { Venture, VentureKind }

pub data Entry { ended: Moment, outing: Outing }
pub Entry is Json

pub Entry is Logged {
  fn has_rounds(self) -> Bool { not @outing.rounds.is_empty() }
}

pub data TrialEntry { ended: Moment, trial: Trial }
pub TrialEntry is Json

pub TrialEntry is Logged {
  fn has_rounds(self) -> Bool { not @trial.pairs.is_empty() }
}

// A venture that's over, as an entry for one list or the other.
pub type Finished = outing(Entry) | trial(TrialEntry)

pub fn Finished.new(take over: Venture, ended: Moment) -> Finished {
  match take over {
    :outing(outing) => :outing(Entry { ended, outing })
    :trial(trial) => :trial(TrialEntry { ended, trial })
  }
}

pub fn Finished.kind(self) -> VentureKind {
  match self {
    :outing(_) => :outing
    :trial(_) => :trial
  }
}

pub fn Finished.rounds(self) -> List<Round> {
  match self {
    :outing(entry) => entry.outing.rounds
    :trial(entry) => entry.trial.pairs
  }
}

pub fn outings_among(finished: [Finished]) -> List<Entry> {
  claim every entry: Entry { result.has(entry) == finished.has(:outing(entry)) }
  claim result.size == finished.count(it => it is :outing(_))

  finished.filter_map(it => if it is :outing(entry) { entry } else { none })
}

pub fn trials_among(finished: [Finished]) -> List<TrialEntry> {
  claim every entry: TrialEntry { result.has(entry) == finished.has(:trial(entry)) }
  claim result.size == finished.count(it => it is :trial(_))

  finished.filter_map(it => if it is :trial(entry) { entry } else { none })
}

// The last trial of this suspect that she didn't end early.
pub fn latest_verdict(trials: [TrialEntry], suspect: Shape) -> TrialEntry? {
  spec reached =
    trials.filter(it => it.trial.suspect == suspect and it.trial.verdict() is :convicted | :no_case)
  claim result == reached.last()

  try trials.last_where(it => it.trial.suspect == suspect and it.trial.verdict() != :no_verdict)
}

// One damaged entry never hides another, and none is dropped or counted twice.
pub proof fn damage_hides_nothing(written: [RawJson]) {
  claim is_sorted_out(sort_out<Entry>(written), written)
  claim is_sorted_out(sort_out<TrialEntry>(written), written)
}

// Every key of the logbook starts with the first of these.
const logbook_key = "logbook"
const trials_key = "logbook.trials"

live saved_outings =
  storage.slot(logbook_key, Shelf<Entry> {}, from_text: from_text<Entry>, to_text: to_text<Entry>)

live saved_trials = storage.slot(
  trials_key,
  Shelf<TrialEntry> {},
  from_text: from_text<TrialEntry>,
  to_text: to_text<TrialEntry>,
)

pub live outing_shelf = shelf(logbook_key, @saved_outings)
pub live trial_shelf = shelf(trials_key, @saved_trials)

pub live has_anything = @outing_shelf.has_anything or @trial_shelf.has_anything

// Returns whether it's safely stored. Adding it again changes nothing.
pub fn add(finished: Finished) -> Bool {
  match finished {
    :outing(entry) => @outing_shelf.add(entry)
    :trial(entry) => @trial_shelf.add(entry)
  }
}

pub fn erase() {
  for key in keys_from(logbook_key) { _ = Storage.set(:local, key, none) }
  @outing_shelf.clear()
  @trial_shelf.clear()
}
