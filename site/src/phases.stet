// Takes the attempt on the screen through its phases: she watches, climbs, and has her review.
import ./attempt { Cause, Phase }
import ./cliff { Ledge }
import ./climb { Climb, Taps }
import ./game
import ./giving_way
import ./ibex
import ./logging
import ./pace { Pace }
import ./pacing
import ./progress { Bookmark, Overtaken }
import ./screens
import ./sound

// This is long enough to see her top out or fall.
const time_to_finish = 1100ms

// Until she answers, the route on the screen is the one that her answer will be kept against.
tested claim if screens.attempt is some(current)
    and current.purpose is not :practice
    and current.phase is :watching | :interrupted | :climbing {
  game.underway is some(round)
    and round.next_kind() == current.route_kind()
    and round.next_climb() == Climb { ..current.climb, taps: [] }
}

// And her turn only comes after a showing that has been counted.
tested claim if screens.attempt is some(current)
    and current.purpose is not :practice
    and current.phase == :climbing {
  current.has_spent_look() and game.progress.bookmark() == current.bookmark()
}

fn move_phase(from: Phase, to: Phase) {
  if screens.phase == from { screens.change_attempt(it => it.phase = to) }
}

live is_watching = screens.phase == :watching

// This has no `run while`, since that mustn't read the attempt, which the task changes midway.
task show_route {
  restart on @is_watching

  if not @is_watching { return }
  await ibex.get_ready()
  await lead_the_way() catch Overtaken(_) { return giving_way.give_up_attempt() }
  move_phase(:watching, :climbing)
}

fn lead_the_way() {
  current = copy screens.attempt else return

  // Practice has no round to keep pace with.
  pace = if current.bookmark() is some(unshown) { spend_look(unshown) } else { copy pacing.chosen }
  await ibex.stroll(current.climb.route, pace)
}

// This is saved before the ibex leaves the meadow, so that no reload or other tab can miss it.
// Returns the pace at which the route has to be shown.
fn spend_look(unshown: Bookmark) -> Pace {
  chosen = copy pacing.chosen
  shown = game.stored.change(it => it.show(unshown, chosen))
  screens.change_attempt(it => it.note_showing(shown))
  shown.round.pace
}

// The pace of a round that she's partway through. One whose route is left unanswered will start
// over, and so is free to take another.
pub live held_pace: Pace? = match game.progress.bookmark() {
  some(due) if due.showing is none and not due.round.answers.is_empty() => due.round.pace
  some(due) if due.showing is not none and due == @bookmark_in_hand => due.round.pace
  else => none
}

live bookmark_in_hand = if screens.has_route_in_hand { screens.attempt?.bookmark() } else { none }

// A fall from a route that she couldn't watch to its end would prove nothing, and nor would a clean
// climb after a second look. The new round is set when she carries on, so that whichever tab she
// does that in can tell her why.
pub fn interrupt(cause: Cause) {
  current = screens.attempt else return
  move_phase(:watching, if current.has_spent_look() { :starting_over(cause) } else { :interrupted })
}

task notice_hiding {
  loop {
    await Window.wait_for(["visibilitychange"])
    if not Window.is_visible() { interrupt(:hiding) }
  }
}

task call_ibex_back {
  run while screens.phase is some(:interrupted | :starting_over(_))
    or screens.screen is :gave_way(_, _)

  ibex.wait_in_meadow()
}

pub fn watch_again() { move_phase(:interrupted, :watching) }

pub fn tap(ledge: Ledge) {
  var is_taken = false
  if screens.phase == :climbing { screens.change_attempt(it => is_taken = it.climb.tap(ledge)) }
  if is_taken { sound.footstep() }
}

pub fn step_back() {
  if screens.phase == :climbing { screens.change_attempt(it => it.climb.step_back()) }
}

pub live has_tapped = screens.phase == :climbing and screens.attempt?.climb.taps.is_empty() == false

// Nothing is judged until she says that she's done, which is what lets a ledge be skipped.
pub fn finish() {
  // If this tab's showing was never saved, another tab's may have the very same bookmark, and the
  // answer would be scored against that. Catching up first takes such an attempt off the screen.
  game.stored.catch_up()
  if not @has_tapped { return }

  current = screens.attempt else return
  if current.bookmark() is some(bookmark) {
    record(bookmark, current.climb.taps) catch Overtaken(_) { return giving_way.give_up_attempt() }
  }

  move_phase(:climbing, :finishing)
  if current.climb.is_clean() { sound.yodel() } else { sound.fall() }
}

fn record(bookmark: Bookmark, taps: Taps) {
  (seed, now) = (game.new_seed(), Clock.now())
  ended = game.stored.change(it => it.answer(bookmark, taps, seed, now))
  unfinished = copy game.progress.venture
  screens.change_attempt(it => it.note_outcome(ended, unfinished))
  logging.log_finished()
}

task show_review {
  run while screens.phase == :finishing

  await sleep(time_to_finish)
  move_phase(:finishing, :reviewing)
}
