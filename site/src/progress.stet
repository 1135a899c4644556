// The browser's one unfinished outing or trial. Any tab may move it on, so a tab that has a route
// in hand keeps a bookmark, and is refused if that's out of date.
import json { Json }
import random
import ./climb { Taps }
import ./logbook { Entry, Finished, TrialEntry }
import ./outing { Outing }
import ./pace { Pace }
import ./round { Round, Stage, has_gained }
import ./shape { Shape }
import ./trial { Trial, first_length }

// Another tab has started an outing or a trial, moved it on, or ended it.
pub data Overtaken {}

// Once the ibex has left the meadow, this has the number of that showing of the round's next route.
pub data Bookmark { round: Round, showing: Int? }

pub type Progress {
  pub readonly outing: Outing? = none,
  pub readonly trial: Trial? = none,

  // This tells an outing or a trial from the next, which another tab may have begun.
  pub readonly outing_number: Int = 0,

  // How many routes have been shown, and whether the last of them is still to be answered.
  showings: Int = 0,
  owes_answer: Bool = false,

  // An outing or a trial that's over waits here until the logbook has saved it.
  pub readonly unlogged: List<Entry> = [],
  pub readonly unlogged_trials: List<TrialEntry> = [],
}
  claim if @outing is some(current) { not current.is_over() }
  claim if @trial is some(current) { not current.is_over() and @outing is none }

pub Progress is Json

pub fn Progress.new() -> Progress { Progress {} }

// The round or the pair that she's on.
pub fn Progress.underway(self) -> Round? {
  if @trial is some(current) { current.underway } else { @outing?.underway }
}

pub fn Progress.bookmark(self) -> Bookmark? {
  Bookmark { round: try @underway(), showing: if @owes_answer { @showings } else { none } }
}

// The rounds that the logbook has yet to be given.
spec fn Progress.finished_rounds(self) -> List<Round> {
  @unlogged.flat_map(entry => entry.outing.rounds) + (@outing?.rounds else [])
}

// And the pairs.
spec fn Progress.finished_pairs(self) -> List<Round> {
  @unlogged_trials.flat_map(entry => entry.trial.pairs) + (@trial?.pairs else [])
}

spec fn Progress.is_in_order(self) -> Bool {
  if @trial is some(current) { current.is_in_order() } else { true }
}

// Begins a trial that follows up this outing, unless something is unfinished.
pub fn Progress.start_trial(edit self, suspect: Shape, followed: Outing, seed: Int) {
  claim succeeds == (old @outing is none and old @trial is none)
  claim if fails {
    identical(self, old self)
  } else {
    @bookmark() is some(first)
      and first.showing is none
      and first.round.stage() == Stage { direction: :up, length: first_length(followed), suspect }
      and @outing_number > old @outing_number
      and @is_in_order()
  }

  claim @finished_rounds() == old @finished_rounds() and @finished_pairs() == old @finished_pairs()
  claim @showings == old @showings

  if @underway() is not none { fail Overtaken {} }
  var rng = random.new(seed)
  @trial = Trial(suspect, followed, edit rng)
  @outing_number += 1
  @owes_answer = false
}

// Makes sure that a route is due which she hasn't seen, on a new outing if nothing is underway.
// Returns true if the round had to start over for that.
pub fn Progress.carry_on(edit self, seed: Int) -> Bool {
  claim @bookmark() is some(next) and next.showing is none
  claim @finished_rounds() == old @finished_rounds() and @showings == old @showings
  claim @finished_pairs() == old @finished_pairs() and @is_in_order() == old @is_in_order()
  claim result == (old @bookmark()?.showing is not none)
  claim if old @bookmark() is some(earlier) {
    if result {
      @bookmark() is some(next)
        and next.round.stage() == earlier.round.stage()
        and next.round.answers.is_empty()
        and next.round.routes.is_apart_from(earlier.round.routes)
        and @outing?.has_fallen() == old @outing?.has_fallen()
    } else {
      identical(self, old self)
    }
  }

  var rng = random.new(seed)
  starts_over = @bookmark()?.showing is not none
  if edit @trial is some(trial) {
    if starts_over { trial.start_over(edit rng) }
  } else if edit @outing is some(outing) {
    if starts_over { outing.start_over(edit rng) }
  } else {
    @outing = Outing(edit rng)
    @outing_number += 1
  }

  @owes_answer = false
  starts_over
}

// Spends her one look at the bookmark's route, and gives the bookmark that can answer it. That
// one's round has the pace at which the route has to be shown.
pub fn Progress.show(edit self, bookmark: Bookmark, chosen: Pace) -> Bookmark {
  claim succeeds == (old @bookmark() == bookmark and bookmark.showing is none)
  claim if fails {
    identical(self, old self)
  } else {
    @bookmark() == result
      and result == Bookmark { round: bookmark.round.paced(chosen), showing: old @showings + 1 }
  }

  // Whatever she chooses, she's never shown a route at another pace than one it's compared with.
  claim if old @underway() is some(begun)
      and (not begun.answers.is_empty() or old @bookmark()?.showing is not none) {
    @underway() == begun
  }

  // Nor does it touch anything that she has finished.
  claim @outing?.rounds == old @outing?.rounds and @unlogged == old @unlogged
  claim @trial?.pairs == old @trial?.pairs and @unlogged_trials == old @unlogged_trials
  claim @outing?.has_fallen() == old @outing?.has_fallen() and @is_in_order() == old @is_in_order()

  if @bookmark() != bookmark or @owes_answer { fail Overtaken {} }
  if edit @trial is some(trial) { trial.offer_pace(chosen) }
  if edit @outing is some(outing) { outing.offer_pace(chosen) }
  @showings += 1
  @owes_answer = true
  Bookmark { round: bookmark.round.paced(chosen), showing: @showings }
}

// Scores her answer to the bookmark's route, and gives the outing or trial if that has ended it.
pub fn Progress.answer(
  edit self,
  bookmark: Bookmark,
  take taps: Taps,
  seed: Int,
  now: Moment,
) -> Finished? {
  claim succeeds == (old @bookmark() == bookmark and bookmark.showing is not none)
  claim if fails { identical(self, old self) } else { @bookmark()?.showing is none }
  claim @showings == old @showings

  // The answer goes against the bookmark's route, and no finished round is lost or repeated.
  claim if succeeds and old @trial is none {
    if bookmark.round.answers.size + 1 == bookmark.round.order.size {
      @finished_rounds().last() is some(last)
        and has_gained(last, bookmark.round, taps)
        and @finished_rounds() == old @finished_rounds() + [last]
    } else {
      @finished_rounds() == old @finished_rounds()
        and @outing?.underway is some(later)
        and has_gained(later, bookmark.round, taps)
    }
  }

  // Nor is a finished pair.
  claim if succeeds and old @trial is not none {
    if bookmark.round.answers.size + 1 == bookmark.round.order.size {
      @finished_pairs().last() is some(last)
        and has_gained(last, bookmark.round, taps)
        and @finished_pairs() == old @finished_pairs() + [last]
    } else {
      @finished_pairs() == old @finished_pairs()
        and @trial?.underway is some(later)
        and has_gained(later, bookmark.round, taps)
    }
  }

  // A trial goes on until it's settled, and then waits for the logbook with its verdict.
  claim if succeeds and old @trial is not none and old @is_in_order() {
    if result is some(:trial(entry)) {
      @trial is none
        and entry.trial.is_in_order()
        and entry.trial.verdict() != :no_verdict
        and @unlogged_trials == old @unlogged_trials + [entry]
    } else {
      @trial is not none and @is_in_order()
    }
  }

  // An answer in a trial never counts toward an outing, or the other way around.
  claim if old @trial is none {
    @finished_pairs() == old @finished_pairs()
  } else {
    @outing is none and @unlogged == old @unlogged
  }

  if @bookmark() != bookmark or not @owes_answer { fail Overtaken {} }
  var rng = random.new(seed)
  if @trial is some(current) {
    var trial = current
    trial.record(taps, edit rng)
    return @keep_trial(trial, now)
  }

  var outing = @outing else fail Overtaken {}
  outing.record(taps, edit rng)
  @keep(outing, now)
}

// Ends the outing or trial early, and gives its entry if it earned one.
pub fn Progress.end(edit self, outing_number: Int, now: Moment) -> Finished? {
  claim succeeds == (old @underway() is not none and old @outing_number == outing_number)
  claim if fails { identical(self, old self) } else { @outing is none and @trial is none }
  claim @finished_rounds() == old @finished_rounds() and @finished_pairs() == old @finished_pairs()

  // A trial that she ends has no verdict, and is logged exactly when it has a whole pair.
  claim if succeeds and old @trial is some(ended) {
    if result is some(:trial(entry)) {
      (not ended.is_in_order() or entry.trial.verdict() == :no_verdict)
        and not ended.pairs.is_empty()
        and entry.trial.pairs == ended.pairs
        and @unlogged_trials == old @unlogged_trials + [entry]
    } else {
      ended.pairs.is_empty() and @unlogged_trials == old @unlogged_trials
    }
  }

  if @outing_number != outing_number { fail Overtaken {} }
  if @trial is some(current) {
    var trial = current
    trial.stop_early()
    return @keep_trial(trial, now)
  }

  var outing = @outing else fail Overtaken {}
  outing.stop_early()
  @keep(outing, now)
}

fn Progress.keep(edit self, take outing: Outing, now: Moment) -> Finished? {
  proved require @trial is none

  @owes_answer = false
  if not outing.is_over() {
    @outing = outing
    return none
  }

  @outing = none
  if outing.rounds.is_empty() { return none }
  entry = Entry { ended: now, outing }
  @unlogged.push(entry)
  :outing(entry)
}

fn Progress.keep_trial(edit self, take trial: Trial, now: Moment) -> Finished? {
  proved require @outing is none

  @owes_answer = false
  if not trial.is_over() {
    @trial = trial
    return none
  }

  @trial = none
  if trial.pairs.is_empty() { return none }
  entry = TrialEntry { ended: now, trial }
  @unlogged_trials.push(entry)
  :trial(entry)
}

pub fn Progress.forget(edit self, entries: [Entry], trials: [TrialEntry]) {
  claim @outing == old @outing and @trial == old @trial and @bookmark() == old @bookmark()
  claim every entry in old @unlogged { @unlogged.has(entry) or entries.has(entry) }
  claim every entry in old @unlogged_trials { @unlogged_trials.has(entry) or trials.has(entry) }

  @unlogged.retain(entry => not entries.has(entry))
  @unlogged_trials.retain(entry => not trials.has(entry))
}

// The finished rounds and pairs that the logbook has yet to be given.
pub fn Progress.finished(self) -> List<Round> {
  claim result == @finished_rounds() + @finished_pairs()

  rounds = @unlogged.flat_map(entry => entry.outing.rounds) + (@outing?.rounds else [])
  rounds + (@unlogged_trials.flat_map(entry => entry.trial.pairs) + (@trial?.pairs else []))
}

// The outing or trial that has ended in the one change since `earlier`, if it earned an entry.
pub fn Progress.ending_since(self, earlier: Progress) -> Finished? {
  if @unlogged.size > earlier.unlogged.size { return :outing(try @unlogged.last()) }
  if @unlogged_trials.size > earlier.unlogged_trials.size {
    return :trial(try @unlogged_trials.last())
  }

  none
}

pub fn Progress.with_unlogged(
  self,
  take unlogged: List<Entry>,
  take unlogged_trials: List<TrialEntry>,
) -> Progress {
  Progress { ..self, unlogged, unlogged_trials }
}

// Whether the two differ only in what's waiting for the logbook.
pub fn Progress.stands_as(self, other: Progress) -> Bool {
  @with_unlogged([], []) == other.with_unlogged([], [])
}
