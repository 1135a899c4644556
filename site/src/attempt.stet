// One route on the screen, from the ibex's climb to the review.
import ./climb { Climb }
import ./logbook { Finished }
import ./progress { Bookmark, Progress }
import ./trial { Trial }
import ./trio { Kind }
import ./venture { Venture, VentureKind }

// What cut short her one look at a route, or her answer to it.
pub type Cause = hiding | dialog | leaving

pub type Phase = watching | interrupted | starting_over(Cause) | climbing | finishing | reviewing

// What her answer counts toward. The bookmark has where that stood before she answered.
pub type Purpose = practice | outing(Bookmark) | trial(Bookmark, pair_number: Int)

pub data Attempt {
  purpose: Purpose,
  climb: Climb,
  phase: Phase = :watching,

  // The review keeps to these, whatever another tab goes on to do. One is the venture that her
  // answer ended, and the other is how the trial stood if her answer finished a pair.
  ended: Finished? = none,
  trial_so_far: Trial? = none,
}

// The route that's due, if anything is underway.
pub fn Attempt.due_in(progress: Progress) -> Attempt? {
  bookmark = try progress.bookmark()
  purpose: Purpose = match try progress.venture {
    :outing(_) => :outing(bookmark)
    :trial(trial) => :trial(bookmark, pair_number: trial.pairs.size + 1)
  }

  Attempt { purpose, climb: try bookmark.round.next_climb() }
}

pub fn Attempt.venture_kind(self) -> VentureKind? {
  match @purpose {
    :practice => none
    :outing(_) => :outing
    :trial(_, _) => :trial
  }
}

pub fn Attempt.bookmark(self) -> Bookmark? {
  match @purpose {
    :practice => none
    :outing(bookmark) | :trial(bookmark, _) => bookmark
  }
}

// A practice route is a tidy one.
pub fn Attempt.route_kind(self) -> Kind { @bookmark()?.round.next_kind() else :tidy }

// Whether the ibex has left the meadow, on a route that she gets only one look at.
pub fn Attempt.has_spent_look(self) -> Bool { @bookmark()?.showing is not none }

pub fn Attempt.note_showing(edit self, take shown: Bookmark) {
  match edit @purpose {
    :practice => {}
    :outing(bookmark) | :trial(bookmark, _) => bookmark = shown
  }
}

// Her answer has ended a venture, or else left this one unfinished.
pub fn Attempt.note_outcome(edit self, take ended: Finished?, unfinished: Venture?) {
  answered: Trial? = match (ended, unfinished) {
    (some(:trial(entry)), _) => entry.trial
    (_, some(:trial(trial))) => trial
    else => none
  }

  if @purpose is :trial(_, pair_number) and answered?.pairs.size == pair_number {
    @trial_so_far = answered
  }

  @ended = ended
}
