import ./outing { play }

// An unfinished outing, as the page stored it before there were trials. Route 2 of 3 is due.
pub const outing_before_trials = `{"outing":{"rounds":[{"direction":"up","routes":{"tidy":{"ledges":[0,9,6,15]},"tangled":{"ledges":[3,10,6,15]},"leaping":{"ledges":[0,13,1,14]}},"order":["leaping","tidy","tangled"],"answers":[[0,13,1,14],[0,9,6,15],[3,10,6,15]]}],"underway":{"direction":"up","routes":{"tidy":{"ledges":[1,9,0,4,13]},"tangled":{"ledges":[1,9,8,5,13]},"leaping":{"ledges":[3,0,14,6,15]}},"order":["leaping","tidy","tangled"],"answers":[[3,0,14,6,15]]},"has_fall_in_dropped_round":false},"outing_number":1,"showings":4,"owes_answer":false,"unlogged":[]}`

fn on_trial() -> Progress {
  var progress = Progress()
  progress.start_trial(:crossings, play((_, _) => 1), 1)
  progress
}

// She only falls from a tangled route.
fn answer_next(edit progress: Progress) -> Finished? {
  bookmark = progress.show(progress.bookmark() else panic("a route is due"))
  wanted = bookmark.round.next_climb()?.wanted() else panic("a route is due")
  skipped = if bookmark.round.next_kind() == :tangled { 1 } else { 0 }
  progress.answer(bookmark, wanted[skipped..].list(), progress.showings, Clock.now())
}

test "no trial starts while an outing or a trial is unfinished" {
  stored = json.decode<Progress>(outing_before_trials)
  var progress = each(stored, on_trial())

  expect progress.start_trial(:leaps, play((_, _) => 1), 2) fails Overtaken {}
}

test "the answer that settles a trial leaves it waiting for the logbook, and no outing" {
  var progress = on_trial()
  for _ in 0..13 { expect answer_next(edit progress) is none }

  expect answer_next(edit progress) is some(:trial(entry)) and progress.unlogged_trials == [entry]
  expect progress.underway() is none and progress.unlogged.is_empty()
}

test "a trial reads back as it was saved, and not if its pairs are mislaid" {
  var progress = on_trial()
  for _ in 0..3 { _ = answer_next(edit progress) }
  saved = json.encode(progress)

  expect json.try_decode<Progress>(saved) == progress
  expect json.try_decode<Progress>(saved.replace("pairs", "pairx")) is none
}

test "a yes to ending an outing doesn't end a trial that has begun since" {
  var progress = json.decode<Progress>(outing_before_trials)
  _ = progress.end(1, Clock.now())
  progress.start_trial(:leaps, play((_, _) => 1), 2)

  expect progress.end(1, Clock.now()) fails Overtaken {}
}
