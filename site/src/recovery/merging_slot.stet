// The slot for the progress. After a failed save it can't just yield, since it may have play that's
// worth keeping. It notices when another tab saves, and merge.stet decides what stands.
import json
import storage
import ../progress { Progress }
import ./merge { Unsaved }

const progress_key = "outing"

// `on.overruled` runs when this tab's unsaved play gives way to another tab's, and is told whether
// a finished round or pair went with it.
pub helper merging_slot(on.outside_change, on.overruled: Bool) {
  live saved = storage.slot(progress_key, Progress(), on.outside_change: on.outside_change())

  // Nothing reads this. Declaring it starts the watch, which hears what a failed slot ignores.
  live watcher = storage.watch(progress_key, on.outside_change: catch_up())
  var unsaved: Unsaved? = none

  pub live value = @saved.value
  pub live is_saved = @unsaved is none
  pub live has_unsaved_rounds = @unsaved?.rounds().is_empty() == false

  // Makes the change to the newest progress, and tries to save that.
  pub fn change<R: Owned, E>(make_change: pure fn(edit Progress) -> R fails E) -> R fails E {
    catch_up()
    if @is_saved {
      made = @saved.change(make_change)
      note_outcome()
      return made
    }

    var next = copy @value
    made = make_change(edit next)
    save(next)
    made
  }

  // Takes in what another tab has saved, which a slot whose own save has failed doesn't.
  pub fn catch_up() {
    var joined = @unsaved else return
    theirs = read_stored() else return
    if theirs == joined.saved { return }

    (is_overruled, at_risk) = (joined.is_overruled_by(theirs), joined.rounds())
    joined.rejoin(theirs)
    @unsaved = joined
    save(joined.own)
    if is_overruled {
      on.overruled(at_risk.any(round => not joined.own.finished().has(round)))
    }

    on.outside_change()
  }

  fn save(progress: Progress) {
    @saved.set(progress)
    note_outcome()
  }

  fn note_outcome() {
    if not @saved.has_failed {
      @unsaved = none
      return
    }

    var behind = @unsaved else Unsaved(read_stored() else Progress())
    behind.advance(@value)
    @unsaved = behind
  }
}

fn read_stored() -> Progress? {
  json.try_decode<Progress>(try Storage.get(:local, progress_key))
}
