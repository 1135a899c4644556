// The text that the page stores, which later and earlier versions of it have to read.
import test_tabs { open_tab }
import ./helpers/player { watch_for }
import ./helpers/reader { eyebrow }
import ./helpers/saves { stored_as }

with test_tabs

// The page stored these in January 2027. The outing is at Brisk, with route 2 of its second round
// due.
const unfinished = `"outing":{"rounds":[{"direction":"up","routes":{"tidy":{"ledges":[2,10,6,14]},"tangled":{"ledges":[2,10,6,13]},"leaping":{"ledges":[2,14,4,13]}},"order":["tidy","tangled","leaping"],"answers":[[2,10,6,14],[10,6,13],[2,14,4,13]],"pace":"brisk"}],"underway":{"direction":"up","routes":{"tidy":{"ledges":[1,8,12,5,14]},"tangled":{"ledges":[2,5,14,6,13]},"leaping":{"ledges":[2,15,14,0,12]}},"order":["tangled","leaping","tidy"],"answers":[[5,14,6,13]],"pace":"brisk"},"has_fall_in_dropped_round":false},"outing_number":3,"showings":10,"owes_answer":false`
const ended_outing = `{"ended":"2027-03-01T09:00:00.000252Z","outing":{"rounds":[{"direction":"up","routes":{"tidy":{"ledges":[0,9,6,15]},"tangled":{"ledges":[3,10,6,15]},"leaping":{"ledges":[0,13,1,14]}},"order":["leaping","tidy","tangled"],"answers":[[0,13,1,14],[0,9,6,15],[3,10,6,15]]}],"has_fall_in_dropped_round":false}}`
const ended_trial = `{"ended":"2027-03-01T09:00:00.000252Z","trial":{"suspect":"leaps","pairs":[{"direction":"up","routes":{"tidy":{"ledges":[2,10,4,13,12]},"tangled":{"ledges":[1,10,9,6,15]},"leaping":{"ledges":[1,12,7,13,14]}},"order":["leaping","tidy"],"answers":[[1,12,7,13,14],[2,10,4,13,12]],"suspect":"leaps"}]}}`

fn progress_with(outings: Str, trials: Str) -> Text {
  "\{{unfinished},\"unlogged\":[{outings}],\"unlogged_trials\":[{trials}]}"
}

test "an outing and a trial that are both waiting are each logged once, in the same words" {
  set_time_limit(2m)
  tab = open_tab("/")
  tab.store(:local, "outing", progress_with(ended_outing, ended_trial))
  for _ in 0..2 {
    tab.reload()
    expect tab.stored_keys(:local).sorted() == ["logbook", "logbook.trials", "outing"]
    expect tab.stored(:local, "logbook") == stored_as([ended_outing])
    expect tab.stored(:local, "logbook.trials") == stored_as([ended_trial])
    expect tab.stored(:local, "outing") == progress_with("", "")
  }

  tab.click("Carry on")
  expect eyebrow(tab) == "Going up · 5 ledges · Route 2 of 3"
  expect watch_for(tab, 4900ms).size == 5
}
