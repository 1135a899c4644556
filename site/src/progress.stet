// The browser's one unfinished outing. Any tab may move it on, so a tab that has a route in hand
// keeps a bookmark, and is refused if that's out of date.
import json { Json }
import random
import ./climb { Taps }
import ./logbook { Entry }
import ./outing { Outing }
import ./round { Round, has_gained }

// Another tab has moved the outing on, or ended it.
pub data Overtaken {}

// Once the ibex has left the meadow, this has the number of that showing of the round's next route.
pub data Bookmark { round: Round, showing: Int? }

pub type Progress {
  pub readonly outing: Outing? = none,

  // This tells an outing from the next, which another tab may have begun.
  pub readonly outing_number: Int = 0,

  // How many routes have been shown, and whether the last of them is still to be answered.
  showings: Int = 0,
  owes_answer: Bool = false,

  // An outing that's over waits here until the logbook has saved it.
  pub readonly unlogged: List<Entry> = [],
}
  claim if @outing is some(current) { not current.is_over() }

pub Progress is Json

pub fn Progress.new() -> Progress { Progress {} }

pub fn Progress.bookmark(self) -> Bookmark? {
  Bookmark { round: try @outing?.underway, showing: if @owes_answer { @showings } else { none } }
}

// The rounds that the logbook has yet to be given.
spec fn Progress.finished_rounds(self) -> List<Round> {
  @unlogged.flat_map(entry => entry.outing.rounds) + (@outing?.rounds else [])
}

// Makes sure that a route is due which she hasn't seen, on a new outing if none is underway.
// Returns true if the round had to start over for that.
pub fn Progress.carry_on(edit self, seed: Int) -> Bool {
  claim @bookmark() is some(next) and next.showing is none
  claim @finished_rounds() == old @finished_rounds() and @showings == old @showings
  claim result == (old @bookmark()?.showing is not none)
  claim if old @bookmark() is some(earlier) {
    if result {
      @bookmark() is some(next)
        and next.round.stage() == earlier.round.stage()
        and next.round.answers.is_empty()
        and next.round.routes.is_apart_from(earlier.round.routes)
        and @outing?.has_fallen() == old @outing?.has_fallen()
    } else {
      identical(self, old self)
    }
  }

  var rng = random.new(seed)
  starts_over = @bookmark()?.showing is not none
  if edit @outing is some(outing) {
    if starts_over { outing.start_over(edit rng) }
  } else {
    @outing = Outing(edit rng)
    @outing_number += 1
  }

  @owes_answer = false
  starts_over
}

// Spends her one look at the bookmark's route, and gives the bookmark that can answer it.
pub fn Progress.show(edit self, bookmark: Bookmark) -> Bookmark {
  claim succeeds == (old @bookmark() == bookmark and bookmark.showing is none)
  claim if fails {
    identical(self, old self)
  } else {
    @bookmark() == result and result == Bookmark { ..bookmark, showing: old @showings + 1 }
  }

  claim @outing == old @outing and @unlogged == old @unlogged

  if @bookmark() != bookmark or @owes_answer { fail Overtaken {} }
  @showings += 1
  @owes_answer = true
  Bookmark { ..bookmark, showing: @showings }
}

// Scores her answer to the bookmark's route, and gives the outing's entry if that has ended it.
pub fn Progress.answer(
  edit self,
  bookmark: Bookmark,
  take taps: Taps,
  seed: Int,
  now: Moment,
) -> Entry? {
  claim succeeds == (old @bookmark() == bookmark and bookmark.showing is not none)
  claim if fails { identical(self, old self) } else { @bookmark()?.showing is none }
  claim @showings == old @showings

  // The answer goes against the bookmark's route, and no finished round is lost or repeated.
  claim if succeeds {
    if bookmark.round.answers.size + 1 == bookmark.round.order.size {
      @finished_rounds().last() is some(last)
        and has_gained(last, bookmark.round, taps)
        and @finished_rounds() == old @finished_rounds() + [last]
    } else {
      @finished_rounds() == old @finished_rounds()
        and @outing?.underway is some(later)
        and has_gained(later, bookmark.round, taps)
    }
  }

  if @bookmark() != bookmark or not @owes_answer { fail Overtaken {} }
  var outing = @outing else fail Overtaken {}
  var rng = random.new(seed)
  outing.record(taps, edit rng)
  @keep(outing, now)
}

// Ends the outing early, and gives its entry if it earned one.
pub fn Progress.end(edit self, outing_number: Int, now: Moment) -> Entry? {
  claim succeeds == (old @outing is not none and old @outing_number == outing_number)
  claim if fails { identical(self, old self) } else { @outing is none }
  claim @finished_rounds() == old @finished_rounds()

  if @outing_number != outing_number { fail Overtaken {} }
  var outing = @outing else fail Overtaken {}
  outing.stop_early()
  @keep(outing, now)
}

fn Progress.keep(edit self, take outing: Outing, now: Moment) -> Entry? {
  @owes_answer = false
  if not outing.is_over() {
    @outing = outing
    return none
  }

  @outing = none
  if outing.rounds.is_empty() { return none }
  entry = Entry { ended: now, outing }
  @unlogged.push(entry)
  entry
}

pub fn Progress.forget(edit self, entries: [Entry]) {
  claim @outing == old @outing and @bookmark() == old @bookmark()

  @unlogged.retain(entry => not entries.has(entry))
}
