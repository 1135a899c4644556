import ./helpers/samples { play, trial_on }
import ./helpers/saves { outing_before_trials, trial_before_paces }

fn on_trial() -> Progress {
  var progress = Progress()
  progress.start_trial(:crossings, play((_, _) => 1), 1)
  progress
}

// She only falls from a tangled route.
fn answer_next(edit progress: Progress, chosen: Pace = :steady) -> Finished? {
  bookmark = progress.show(progress.bookmark() else panic("a route is due"), chosen)
  wanted = bookmark.round.next_climb()?.wanted() else panic("a route is due")
  skipped = if bookmark.round.next_kind() == :tangled { 1 } else { 0 }
  progress.answer(bookmark, wanted[skipped..].list(), progress.showings, Clock.now())
}

test "no trial starts while an outing or a trial is unfinished" {
  stored = json.decode<Progress>(outing_before_trials)
  var progress = each(stored, on_trial())

  expect progress.start_trial(:leaps, play((_, _) => 1), 2) fails Overtaken {}
}

test "the answer that settles a trial leaves it waiting for the logbook, and no outing" {
  var progress = on_trial()
  for _ in 0..13 { expect answer_next(edit progress) is none }

  expect answer_next(edit progress) is some(:trial(entry)) and progress.unlogged == [:trial(entry)]
  expect progress.underway() is none
}

test "a trial reads back as it was saved, and not if its pairs are mislaid" {
  var progress = on_trial()
  for _ in 0..3 { _ = answer_next(edit progress) }
  saved = json.encode(progress)

  expect json.try_decode<Progress>(saved) == progress
  expect json.try_decode<Progress>(saved.replace("pairs", "pairx")) is none
}

test "a save is refused if it has both an outing and a trial, or one that's over" {
  outing = json.decode<StoredProgress>(outing_before_trials).outing
  trial = json.decode<StoredProgress>(trial_before_paces).trial
  stored = each(
    StoredProgress { outing, trial },
    StoredProgress { outing: play((_, _) => 1) },
    StoredProgress { trial: trial_on(1, :leaps, [(0, 1)]).trial },
  )

  expect json.try_decode<Progress>(json.encode(stored)) is none
}

test "a yes to ending an outing doesn't end a trial that has begun since" {
  var progress = json.decode<Progress>(outing_before_trials)
  _ = progress.end(1, Clock.now())
  progress.start_trial(:leaps, play((_, _) => 1), 2)

  expect progress.end(1, Clock.now()) fails Overtaken {}
}

test "a round or a pair has the pace that was chosen for its first route, and is saved with it" {
  var progress = each(Progress(), on_trial())
  _ = progress.carry_on(1)
  routes = progress.underway()?.order.size else panic("a round is underway")
  for first in [Pace.brisk, :gentle, :steady] {
    _ = answer_next(edit progress, chosen: first)
    for _ in 1..routes { _ = answer_next(edit progress, chosen: :gentle) }
  }

  expect json.try_decode<Progress>(json.encode(progress)) == progress
  finished = progress.venture?.rounds() else []
  expect finished.map(round => round.pace) == [:brisk, :gentle, :steady]
}

test "a round or a pair that was begun before there were paces is finished at Steady" {
  var progress = json.decode<Progress>(each(outing_before_trials, trial_before_paces))
  due = progress.bookmark() else panic("a route is due")

  expect progress.show(due, :brisk).round.pace == :steady
}

test "a Steady round is saved just as it was before there were paces" {
  expect json.encode(json.decode<Progress>(trial_before_paces)) == trial_before_paces
}
