// The pace that she has chosen. It has a key of its own, so that choosing can't disturb an outing
// or a trial, and erasing the logbook can't take it.
import json
import storage
import ./recovery/yielding_slot { yielding_slot }
import ./pace { Pace }

live saved = storage.slot("pace", Pace.steady)
live in_step = yielding_slot("pace", @saved, json.try_decode<Pace>)
pub live chosen = @saved.value

table next_after(pace: Pace) -> Pace {
  :gentle => :steady
  :steady => :brisk
  :brisk  => :gentle
}

pub fn choose_next() { @in_step.set(next_after(@chosen)) }
