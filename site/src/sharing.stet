// Keeps the unfinished outing or trial in the browser, and the same in every tab, even after a save
// has failed.
import json
import storage
import ./progress { Progress }
import ./unsaved { Unsaved }

const progress_key = "outing"

// `on.overruled` runs when this tab's unsaved play gives way to another tab's, and is told whether
// a finished round or pair went with it.
pub helper shared_progress(on.outside_change, on.overruled: Bool) {
  live saved = storage.slot(progress_key, Progress(), on.outside_change: on.outside_change())
  live other_tabs = storage.watch(progress_key, on.outside_change: catch_up())
  var unsaved: Unsaved? = none

  pub live value = @saved.value
  pub live is_saved = @unsaved is none
  pub live has_unsaved_rounds = @unsaved?.rounds().is_empty() == false

  // Makes the change to the newest progress, and tries to save that.
  pub fn change<R: Owned, E>(make_change: pure fn(edit Progress) -> R fails E) -> R fails E {
    catch_up()
    if @is_saved {
      made = @saved.change(make_change)
      note_outcome()
      return made
    }

    var next = copy @value
    made = make_change(edit next)
    save(next)
    made
  }

  // A slot whose save has failed no longer does this by itself.
  pub fn catch_up() {
    var joined = @unsaved else return
    theirs = read_stored() else return
    if theirs == joined.saved { return }

    (is_overruled, at_risk) = (joined.is_overruled_by(theirs), joined.rounds())
    joined.rejoin(theirs)
    @unsaved = joined
    save(joined.own)
    if is_overruled {
      on.overruled(at_risk.any(round => not joined.own.finished().has(round)))
    }

    on.outside_change()
  }

  fn save(progress: Progress) {
    @saved.set(progress)
    note_outcome()
  }

  fn note_outcome() {
    if not @saved.has_failed {
      @unsaved = none
      return
    }

    var behind = @unsaved else Unsaved(read_stored() else Progress())
    behind.advance(@value)
    @unsaved = behind
  }
}

fn read_stored() -> Progress? {
  json.try_decode<Progress>(try Storage.get(:local, progress_key))
}
