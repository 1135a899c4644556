// The browser's one unfinished outing. Any tab may move it on, so a tab that has a route in hand
// keeps a bookmark, and is refused if that's out of date.
import json { Json }
import random
import ./climb { Taps }
import ./logbook { Entry }
import ./outing { Outing }
import ./round { Round, has_gained }

// Another tab has moved the outing on, or ended it.
pub data Overtaken {}

pub data Bookmark { outing_number: Int, round: Round }

pub type Progress {
  pub readonly outing: Outing? = none,

  // This tells an outing from the next, which another tab may have begun.
  pub readonly outing_number: Int = 0,

  // An outing that's over waits here until the logbook has saved it.
  pub readonly unlogged: List<Entry> = [],
}
  claim if @outing is some(current) { not current.is_over() }

pub Progress is Json

pub fn Progress.new() -> Progress { Progress {} }

pub fn Progress.bookmark(self) -> Bookmark? {
  Bookmark { outing_number: @outing_number, round: try @outing?.underway }
}

// The rounds that the logbook has yet to be given.
spec fn Progress.finished_rounds(self) -> List<Round> {
  @unlogged.flat_map(entry => entry.outing.rounds) + (@outing?.rounds else [])
}

// Sets out on a new outing, unless one is underway.
pub fn Progress.carry_on(edit self, seed: Int) {
  claim @bookmark() is not none and @unlogged == old @unlogged
  claim if old @outing is not none { identical(self, old self) }
  claim @finished_rounds() == old @finished_rounds()

  if @outing is none {
    var rng = random.new(seed)
    @outing = Outing(edit rng)
    @outing_number += 1
  }
}

// Scores her answer to the bookmark's route, and gives the outing's entry if that has ended it.
pub fn Progress.answer(
  edit self,
  bookmark: Bookmark,
  take taps: Taps,
  seed: Int,
  now: Moment,
) -> Entry? {
  claim succeeds == (old @bookmark() == bookmark)
  claim if fails { identical(self, old self) }

  // The answer goes against the bookmark's route, and no finished round is lost or repeated.
  claim if succeeds {
    if bookmark.round.answers.size + 1 == bookmark.round.order.size {
      @finished_rounds().last() is some(last)
        and has_gained(last, bookmark.round, taps)
        and @finished_rounds() == old @finished_rounds() + [last]
    } else {
      @finished_rounds() == old @finished_rounds()
        and @outing?.underway is some(later)
        and has_gained(later, bookmark.round, taps)
    }
  }

  if @bookmark() != bookmark { fail Overtaken {} }
  var outing = @outing else fail Overtaken {}
  var rng = random.new(seed)
  outing.record(taps, edit rng)
  @keep(outing, now)
}

// Ends the outing early, and gives its entry if it earned one.
pub fn Progress.end(edit self, outing_number: Int, now: Moment) -> Entry? {
  claim succeeds == (old @outing is not none and old @outing_number == outing_number)
  claim if fails { identical(self, old self) } else { @outing is none }
  claim @finished_rounds() == old @finished_rounds()

  if @outing_number != outing_number { fail Overtaken {} }
  var outing = @outing else fail Overtaken {}
  outing.stop_early()
  @keep(outing, now)
}

fn Progress.keep(edit self, take outing: Outing, now: Moment) -> Entry? {
  if not outing.is_over() {
    @outing = outing
    return none
  }

  @outing = none
  if outing.rounds.is_empty() { return none }
  entry = Entry { ended: now, outing }
  @unlogged.push(entry)
  entry
}

pub fn Progress.forget(edit self, entries: [Entry]) {
  claim @outing == old @outing and @bookmark() == old @bookmark()

  @unlogged.retain(entry => not entries.has(entry))
}
