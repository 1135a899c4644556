// The browser's one unfinished outing or trial. Any tab may move it on, so a tab that has a route
// in hand keeps a bookmark, and is refused if that's out of date.
import json { Json }
import random
import ./climb { Taps }
import ./logbook { Entry, Finished, TrialEntry }
import ./outing { Outing }
import ./pace { Pace }
import ./round { Round, Stage, has_gained }
import ./shape { Shape }
import ./trial { Trial, first_length }
import ./venture { Venture }

// Another tab has started an outing or a trial, moved it on, or ended it.
pub data Overtaken {}

// Once the ibex has left the meadow, this has the number of that showing of the round's next route.
pub data Bookmark { round: Round, showing: Int? }

pub type Progress {
  pub readonly venture: Venture? = none,

  // This tells one venture from the next, which another tab may have begun.
  pub readonly venture_number: Int = 0,

  // How many routes have been shown, and whether the last of them is still to be answered.
  showings: Int = 0,
  owes_answer: Bool = false,

  // A venture that's over waits here until the logbook has saved it.
  pub readonly unlogged: List<Finished> = [],
}
  claim if @venture is some(current) { not current.is_over() }

pub fn Progress.new() -> Progress { Progress {} }

// The round or the pair that she's on.
pub fn Progress.underway(self) -> Round? { @venture?.underway() }

pub fn Progress.bookmark(self) -> Bookmark? {
  Bookmark { round: try @underway(), showing: if @owes_answer { @showings } else { none } }
}

// The rounds and pairs that the logbook has yet to be given. These three functions are for the
// claims, so they use none of the code's own ways of finding rounds.
spec fn Progress.finished_rounds(self) -> List<Round> {
  @unlogged.flat_map(entry => rounds_in(entry)) + rounds_so_far(@venture)
}

spec fn rounds_in(finished: Finished) -> List<Round> {
  match finished {
    :outing(entry) => entry.outing.rounds
    :trial(entry) => entry.trial.pairs
  }
}

spec fn rounds_so_far(current: Venture?) -> List<Round> {
  match current {
    some(:outing(outing)) => outing.rounds
    some(:trial(trial)) => trial.pairs
    none => []
  }
}

// Only an outing remembers a fall in a round that isn't scored.
spec fn Progress.has_fallen(self) -> Bool { @venture is some(:outing(it)) and it.has_fallen() }

// Only a trial can go on after it's settled, which it never may.
spec fn Progress.is_in_order(self) -> Bool {
  if @venture is some(:trial(trial)) { trial.is_in_order() } else { true }
}

// Begins a trial that follows up this outing, unless something is unfinished.
pub fn Progress.start_trial(edit self, suspect: Shape, followed: Outing, seed: Int) {
  claim succeeds == (old @venture is none)
  claim if fails {
    identical(self, old self)
  } else {
    @bookmark() is some(first)
      and first.showing is none
      and first.round.stage() == Stage { direction: :up, length: first_length(followed), suspect }
      and @venture_number > old @venture_number
      and @is_in_order()
  }

  claim @finished_rounds() == old @finished_rounds() and @showings == old @showings

  if @venture is not none { fail Overtaken {} }
  var rng = random.new(seed)
  @venture = :trial(Trial(suspect, followed, edit rng))
  @venture_number += 1
  @owes_answer = false
}

// Makes sure that a route is due which she hasn't seen, on a new outing if nothing is underway.
// Returns true if the round had to start over for that.
pub fn Progress.carry_on(edit self, seed: Int) -> Bool {
  claim @bookmark() is some(next) and next.showing is none
  claim @finished_rounds() == old @finished_rounds() and @showings == old @showings
  claim @is_in_order() == old @is_in_order()
  claim result == (old @bookmark()?.showing is not none)
  claim if old @bookmark() is some(earlier) {
    if result {
      @bookmark() is some(next)
        and next.round.stage() == earlier.round.stage()
        and next.round.answers.is_empty()
        and next.round.routes.is_apart_from(earlier.round.routes)
        and @has_fallen() == old @has_fallen()
    } else {
      identical(self, old self)
    }
  }

  var rng = random.new(seed)
  starts_over = @bookmark()?.showing is not none
  if edit @venture is some(current) {
    if starts_over { current.start_over(edit rng) }
  } else {
    @venture = :outing(Outing(edit rng))
    @venture_number += 1
  }

  @owes_answer = false
  starts_over
}

// Spends her one look at the bookmark's route, and gives the bookmark that can answer it. That
// one's round has the pace at which the route has to be shown.
pub fn Progress.show(edit self, bookmark: Bookmark, chosen: Pace) -> Bookmark {
  claim succeeds == (old @bookmark() == bookmark and bookmark.showing is none)
  claim if fails {
    identical(self, old self)
  } else {
    @bookmark() == result
      and result == Bookmark { round: bookmark.round.paced(chosen), showing: old @showings + 1 }
  }

  // Whatever she chooses, she's never shown a route at another pace than one it's compared with.
  claim if old @underway() is some(begun)
      and (not begun.answers.is_empty() or old @bookmark()?.showing is not none) {
    @underway() == begun
  }

  // Nor does it touch anything that she has finished.
  claim rounds_so_far(@venture) == rounds_so_far(old @venture) and @unlogged == old @unlogged
  claim @has_fallen() == old @has_fallen() and @is_in_order() == old @is_in_order()

  if @bookmark() != bookmark or @owes_answer { fail Overtaken {} }
  if edit @venture is some(current) { current.offer_pace(chosen) }
  @showings += 1
  @owes_answer = true
  Bookmark { round: bookmark.round.paced(chosen), showing: @showings }
}

// Scores her answer to the bookmark's route, and gives the venture's entry if that has ended it.
pub fn Progress.answer(
  edit self,
  bookmark: Bookmark,
  take taps: Taps,
  seed: Int,
  now: Moment,
) -> Finished? {
  claim succeeds == (old @bookmark() == bookmark and bookmark.showing is not none)
  claim if fails { identical(self, old self) } else { @bookmark()?.showing is none }
  claim @showings == old @showings

  // The answer goes against the bookmark's route, and no finished round is lost or repeated.
  claim if succeeds {
    if bookmark.round.answers.size + 1 == bookmark.round.order.size {
      @finished_rounds().last() is some(last)
        and has_gained(last, bookmark.round, taps)
        and @finished_rounds() == old @finished_rounds() + [last]
    } else {
      @finished_rounds() == old @finished_rounds()
        and @underway() is some(later)
        and has_gained(later, bookmark.round, taps)
    }
  }

  // The venture goes on, or else waits for the logbook. Either way it's of the same kind, so an
  // answer in a trial never counts toward an outing, or the other way around.
  claim if succeeds {
    if result is some(entry) {
      @venture is none
        and @unlogged == old @unlogged + [entry]
        and entry.kind() == old @venture?.kind()
    } else {
      @unlogged == old @unlogged and @venture?.kind() == old @venture?.kind()
    }
  }

  // A trial goes on until it's settled, and then has its verdict.
  claim if succeeds and old @is_in_order() {
    @is_in_order()
      and if result is some(:trial(entry)) {
        entry.trial.is_in_order() and entry.trial.verdict() != :no_verdict
      }
  }

  if @bookmark() != bookmark or not @owes_answer { fail Overtaken {} }
  var rng = random.new(seed)
  var current = @venture else fail Overtaken {}
  current.record(taps, edit rng)
  @keep(current, now)
}

// Ends the venture early, and gives its entry if it earned one.
pub fn Progress.end(edit self, venture_number: Int, now: Moment) -> Finished? {
  claim succeeds == (old @underway() is not none and old @venture_number == venture_number)
  claim if fails { identical(self, old self) } else { @venture is none }
  claim @finished_rounds() == old @finished_rounds()

  // It's logged exactly when it has a whole round.
  claim if succeeds {
    if result is some(entry) {
      entry.kind() == old @venture?.kind()
        and rounds_in(entry) == rounds_so_far(old @venture)
        and not rounds_in(entry).is_empty()
        and @unlogged == old @unlogged + [entry]
    } else {
      rounds_so_far(old @venture).is_empty() and @unlogged == old @unlogged
    }
  }

  // A trial that she ends has no verdict.
  claim if succeeds and old @is_in_order() and result is some(:trial(entry)) {
    entry.trial.verdict() == :no_verdict
  }

  if @venture_number != venture_number { fail Overtaken {} }
  var current = @venture else fail Overtaken {}
  current.stop_early()
  @keep(current, now)
}

// Puts back a venture that has changed, and gives its entry if it's over and has earned one.
fn Progress.keep(edit self, take changed: Venture, now: Moment) -> Finished? {
  @owes_answer = false
  if not changed.is_over() {
    @venture = changed
    return none
  }

  @venture = none
  if changed.rounds().is_empty() { return none }
  entry = Finished(changed, now)
  @unlogged.push(entry)
  entry
}

// These no longer wait for the logbook.
pub fn Progress.forget(edit self, entries: [Finished]) {
  claim @venture == old @venture and @bookmark() == old @bookmark()
  claim every entry in old @unlogged { @unlogged.has(entry) or entries.has(entry) }

  @unlogged.retain(entry => not entries.has(entry))
}

// The finished rounds and pairs that the logbook has yet to be given.
pub fn Progress.finished(self) -> List<Round> {
  claim result == @finished_rounds()

  @unlogged.flat_map(entry => entry.rounds()) + (@venture?.rounds() else [])
}

// The venture that has ended in the one change since `earlier`, if it earned an entry.
pub fn Progress.ending_since(self, earlier: Progress) -> Finished? {
  if @unlogged.size > earlier.unlogged.size { try @unlogged.last() } else { none }
}

pub fn Progress.with_unlogged(self, take unlogged: List<Finished>) -> Progress {
  Progress { ..self, unlogged }
}

// Whether the two differ only in what's waiting for the logbook.
pub fn Progress.stands_as(self, other: Progress) -> Bool {
  @with_unlogged([]) == other.with_unlogged([])
}

// Browsers already have this text, which keeps outings and trials apart, since outings came first.
pub data StoredProgress {
  outing: Outing? = none,
  trial: Trial? = none,
  outing_number: Int = 0,
  showings: Int = 0,
  owes_answer: Bool = false,
  unlogged: List<Entry> = [],
  unlogged_trials: List<TrialEntry> = [],
}

pub StoredProgress is Json

pub Progress is StandIn {
  fn stand_in(self) -> StoredProgress {
    StoredProgress {
      outing: if @venture is some(:outing(outing)) { outing } else { none },
      trial: if @venture is some(:trial(trial)) { trial } else { none },
      outing_number: @venture_number,
      showings: @showings,
      owes_answer: @owes_answer,
      unlogged: logbook.outings_among(@unlogged),
      unlogged_trials: logbook.trials_among(@unlogged),
    }
  }

  fn from_stand_in(take stored: StoredProgress) -> Progress? {
    current: Venture? = match (stored.outing, stored.trial) {
      (some(outing), none) => :outing(outing)
      (none, some(trial)) => :trial(trial)
      (none, none) => none
      (some(_), some(_)) => return none
    }

    if current?.is_over() == true { return none }
    Progress {
      venture: current,
      venture_number: stored.outing_number,
      showings: stored.showings,
      owes_answer: stored.owes_answer,
      unlogged: stored.unlogged.map(it => Finished.outing(it))
        + stored.unlogged_trials.map(it => Finished.trial(it)),
    }
  }
}

// Sorting ventures into those fields, and back, loses none and makes none up.
pub proof fn reads_back(progress: Progress, entry: Finished) {
  spec back = Progress.from_stand_in(progress.stand_in())
  claim back is some(read) and read.stands_as(progress)
  claim back?.unlogged.size == progress.unlogged.size
  claim back?.unlogged.has(entry) == progress.unlogged.has(entry)
}
