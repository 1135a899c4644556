// The rule for what a tab has played since its save failed, when another tab then saves. It's apart
// from merging_slot.stet, which does the storing, so that it can be proved.
import ../logbook { Finished }
import ../progress { Progress }
import ../round { Round }

pub type Unsaved {
  // What was stored when this tab last looked, and this tab's own version.
  pub readonly saved: Progress,
  pub readonly own: Progress,

  // How this tab ended the outing or trial that every other tab still has unfinished.
  pub readonly disputed: Finished? = none,
}

pub fn Unsaved.new(saved: Progress) -> Unsaved { Unsaved { saved, own: saved } }

// Takes this tab's version after one more change.
pub fn Unsaved.advance(edit self, next: Progress) {
  if next.venture_number == @saved.venture_number and next.ending_since(@own) is some(ending) {
    @disputed = ending
  }

  @own = next
}

// Whether another tab has played too, so that its version stands.
pub fn Unsaved.is_overruled_by(self, theirs: Progress) -> Bool { not theirs.stands_as(@saved) }

// Takes in what another tab has saved.
pub fn Unsaved.rejoin(edit self, theirs: Progress) {
  // If the other tab has played, its outing or trial stands, and otherwise this tab's does.
  claim @own.stands_as(if theirs.stands_as(old @saved) { old @own } else { theirs })

  // This tab's ending of what the other has played is never logged.
  claim if not theirs.stands_as(old @saved) and old @disputed is some(entry) {
    theirs.unlogged.has(entry) or not @own.unlogged.has(entry)
  }

  // Whatever else either tab has ended still waits for the logbook.
  claim every entry in old @own.unlogged + theirs.unlogged {
    @own.unlogged.has(entry) or (old @saved).unlogged.has(entry) or old @disputed == entry
  }

  var ours = copy @own
  is_overruled = @is_overruled_by(theirs)
  if is_overruled and @disputed.take() is some(entry) { ours.forget([entry]) }

  waiting = merged(@saved.unlogged, ours.unlogged, theirs.unlogged)
  @own = (if is_overruled { theirs } else { ours }).with_unlogged(waiting)
  @saved = theirs
}

// Two tabs have each changed a list. This has what either added, and lacks what either removed.
fn merged(was: [Finished], ours: [Finished], theirs: [Finished]) -> List<Finished> {
  claim every it in ours { result.has(it) or was.has(it) }
  claim every it in theirs { result.has(it) or was.has(it) }

  theirs.filter(it => ours.has(it) or not was.has(it))
    + ours.filter(it => not was.has(it) and not theirs.has(it))
}

// The finished rounds and pairs that only this tab has.
pub fn Unsaved.rounds(self) -> List<Round> {
  safe = @saved.finished()
  @own.finished().filter(round => not safe.has(round))
}
