// What's happening on the page, and every way in which that can change.
import random { Rng }
import widgets/dialog
import widgets/toasts
import ./attempt { Attempt, Cause, Phase }
import ./climb { Climb, Direction, Taps }
import ./cliff { Ledge }
import ./ibex
import ./logbook { Finished }
import ./outing { Outing }
import ./pace { Pace }
import ./pacing
import ./progress { Bookmark, Overtaken, Progress }
import ./round { Round }
import ./setter
import ./shape { Shape }
import ./sharing { shared_progress }
import ./sound
import ./trial { Trial }
import ./trio { Kind }
import ./venture { Venture, VentureKind }

// This is long enough to see her top out or fall.
const time_to_finish = 1100ms

pub type Screen =
  | welcome
  | turnaround
  | attempt(Attempt)
  | overtaken(VentureKind, Direction)
  | card(Finished)
  | logbook

// Every change goes through `change`, which starts from what's stored, since a tab may not have
// heard what another has done.
live stored =
  shared_progress(on.outside_change: notice_other_tab(), on.overruled: drop_unsaved_play(value))

pub live has_unsaved_rounds = @stored.has_unsaved_rounds
pub live underway: Round? = @stored.value.underway()
pub live trial: Trial? = if @stored.value.venture is some(:trial(current)) { current } else { none }
pub live venture_kind: VentureKind? = @stored.value.venture?.kind()

pub var screen = first_screen()

// How often play that this tab couldn't save has given way to another tab's.
var times_overruled = 0

pub live attempt: Attempt? = if @screen is :attempt(current) { current } else { none }
pub live phase: Phase? = @attempt?.phase
live bookmark: Bookmark? = @attempt?.bookmark()

pub live direction: Direction = match @screen {
  :attempt(current) => current.climb.direction
  :turnaround => :down
  :overtaken(_, last_direction) => last_direction
  :welcome | :card(_) | :logbook => :up
}

// The pace of a round that she's partway through. One whose route is left unanswered will start
// over, and so is free to take another.
pub live held_pace: Pace? = match @stored.value.bookmark() {
  some(due) if due.showing is none and not due.round.answers.is_empty() => due.round.pace
  some(due) if due.showing is not none and due == @bookmark and @has_route_in_hand => due.round.pace
  else => none
}

pub live has_route_in_hand = @phase is some(:watching | :climbing)

// Until she answers, the route on the screen is the one that her answer will be kept against.
tested claim if @attempt is some(current)
    and current.purpose is not :practice
    and current.phase is :watching | :interrupted | :climbing {
  @underway is some(round)
    and round.next_kind() == current.route_kind()
    and round.next_climb() == Climb { ..current.climb, taps: [] }
}

// And her turn only comes after a showing that has been counted.
tested claim if @attempt is some(current)
    and current.purpose is not :practice
    and current.phase == :climbing {
  current.has_spent_look() and @stored.value.bookmark() == current.bookmark()
}

fn new_seed() -> Int { Random.below(1 << 48) }

fn new_rng() -> Rng { random.new(new_seed()) }

fn first_screen() -> Screen {
  if @underway?.direction == :down { :turnaround } else { :welcome }
}

pub fn set_out() { @screen = first_screen() }

pub fn open_logbook() { @screen = :logbook }

pub fn open_card(finished: Finished) { @screen = :card(finished) }

// An outing or a trial goes into the logbook the moment that it's over, in case she never opens its
// card. If there's no room, it's tried again as each tab opens.
fn log_finished() {
  // Until its end is saved, another tab could end it too.
  if not @stored.is_saved { return }

  // Outings go first, in case there's room for only some.
  for entry in @stored.value.unlogged.sorted_by(it => it.kind() == :trial) {
    if logbook.add(entry) { @stored.change(it => it.forget([entry])) }
  }
}

task log_leftovers { log_finished() }

// The logbook also lists whatever is waiting for room in it.
pub live outings = logbook.outing_shelf.entries_with(logbook.outings_among(@stored.value.unlogged))
pub live trials = logbook.trial_shelf.entries_with(logbook.trials_among(@stored.value.unlogged))

pub fn erase_logbook() {
  logbook.erase()
  @stored.change(it => it.forget(copy it.unlogged))
}

fn notice_other_tab() {
  if @screen is :welcome | :turnaround { return set_out() }
  if @phase is none | some(:finishing | :reviewing) { return }
  if @bookmark is not none and @stored.value.bookmark() != @bookmark { give_way() }
}

// Both tabs counted on from the same save, so a showing or an outing here may have the same number
// as the other tab's, and can't be told from it by that.
fn drop_unsaved_play(has_lost_rounds: Bool) {
  @times_overruled += 1
  if @has_route_in_hand and @bookmark?.showing is not none { give_way() }
  if has_lost_rounds {
    toasts.show(
      "You played on in another tab, so the climbing that couldn't be saved here is lost.",
      kind: :warning,
      duration: 0s,
    )
  }
}

fn give_way() {
  if @attempt?.venture_kind() is some(kind) { give_way_in(kind) }
}

fn give_way_in(overtaken: VentureKind) { @screen = :overtaken(overtaken, @direction) }

pub fn practice() {
  var rng = new_rng()
  climb = Climb { route: setter.set_practice(edit rng), direction: @direction }
  begin(Attempt { purpose: :practice, climb })
}

// If another tab has started something meanwhile, she stays where she is, and is offered that.
pub fn start_trial(suspect: Shape, followed: Outing) {
  seed = new_seed()
  @stored.change(it => it.start_trial(suspect, followed, seed)) catch Overtaken(_) { return }
  start_climb()
}

// Shows the next route, and sets out on a new outing if nothing is underway. If a route was left
// unanswered, she's first told that the round starts over.
pub fn start_climb() {
  if begin_next_route() { move_phase(:watching, :starting_over(:leaving)) }
}

// Goes on from being told that the round starts over.
pub fn start_over() { _ = begin_next_route() }

// Returns true if the round had to start over.
fn begin_next_route() -> Bool {
  seed = new_seed()
  starts_over = @stored.change(it => it.carry_on(seed))
  begin(Attempt.due_in(@stored.value) else panic("carrying on leaves a route due"))
  starts_over
}

fn begin(take next: Attempt) {
  sound.prepare()
  @screen = :attempt(next)
}

// Leaves a review for whatever comes next.
pub fn go_on() {
  if @attempt?.ended is some(entry) { open_card(entry) } else { carry_on() }
}

pub live is_turning_around = @direction == :up and @underway?.direction == :down

pub fn carry_on() {
  if @is_turning_around { @screen = :turnaround } else { start_climb() }
}

pub action ask_to_stop() {
  skip if running

  interrupt(:dialog)
  current = copy @stored.value.venture else return
  ending = current.kind()
  (venture_number, overruled_before) = (copy @stored.value.venture_number, copy @times_overruled)
  if not await dialog.confirm(
    "End this {ending.name}?",
    detail: cost_of_ending(current),
    accept: "End it",
    decline: "Keep climbing",
  ) {
    return
  }

  @stored.catch_up()
  if @times_overruled > overruled_before { return give_way_in(ending) }

  now = Clock.now()
  ended = @stored.change(it => it.end(venture_number, now)) catch Overtaken(_) {
    return give_way_in(ending)
  }

  log_finished()
  if ended is some(entry) { open_card(entry) } else { set_out() }
}

fn cost_of_ending(current: Venture) -> Text {
  match (current.kind(), current.rounds().is_empty()) {
    (:outing, true) => "You haven't finished a round, so there will be no route card."
    (:outing, false) => "Your route card will cover the rounds that you've finished."
    (:trial, true) => "You haven't finished a pair, so there will be no card."
    (:trial, false) =>
      "There will be no verdict. Your card will cover the pairs that you've finished."
  }
}

fn move_phase(from: Phase, to: Phase) {
  if edit @screen is :attempt(current) { current.move_phase(from, to) }
}

// A fall from a route that she couldn't watch to its end would prove nothing, and nor would a clean
// climb after a second look. The new round is set when she carries on, so that whichever tab she
// does that in can tell her why.
pub fn interrupt(cause: Cause) {
  current = @attempt else return
  move_phase(:watching, if current.has_spent_look() { :starting_over(cause) } else { :interrupted })
}

pub fn watch_again() { move_phase(:interrupted, :watching) }

pub fn tap(ledge: Ledge) {
  if edit @screen is :attempt(current) and current.phase == :climbing {
    if current.climb.tap(ledge) { sound.footstep() }
  }
}

pub fn step_back() {
  if edit @screen is :attempt(current) and current.phase == :climbing { current.climb.step_back() }
}

pub live has_tapped =
  @attempt is some(current) and current.phase == :climbing and not current.climb.taps.is_empty()

// Nothing is judged until she says that she's done, which is what lets a ledge be skipped.
pub fn finish() {
  @stored.catch_up()
  if not @has_tapped { return }
  current = @attempt else return
  if @bookmark is some(bookmark) {
    record(bookmark, current.climb.taps) catch Overtaken(_) { return give_way() }
  }

  move_phase(:climbing, :finishing)
  if current.climb.is_clean() { sound.yodel() } else { sound.fall() }
}

fn record(bookmark: Bookmark, taps: Taps) {
  (seed, now) = (new_seed(), Clock.now())
  ended = @stored.change(it => it.answer(bookmark, taps, seed, now))
  unfinished = copy @stored.value.venture
  if edit @screen is :attempt(current) { current.note_outcome(ended, unfinished) }
  log_finished()
}

task show_route {
  run while @phase == :watching

  current = @attempt else return
  await ibex.get_ready()
  spend_look() catch Overtaken(_) { return give_way() }

  // Practice has no round to keep pace with.
  await ibex.stroll(current.climb.route, @bookmark?.round.pace else pacing.chosen)
  move_phase(:watching, :climbing)
}

// This is saved before the ibex leaves the meadow, so that no reload or other tab can miss it.
fn spend_look() {
  unshown = copy @bookmark else return
  chosen = copy pacing.chosen
  shown = @stored.change(it => it.show(unshown, chosen))
  if edit @screen is :attempt(current) { current.note_showing(shown) }
}

task call_ibex_back {
  run while @phase is some(:interrupted | :starting_over(_)) or @screen is :overtaken(_, _)

  ibex.wait_in_meadow()
}

task show_review {
  run while @phase == :finishing

  await sleep(time_to_finish)
  move_phase(:finishing, :reviewing)
}

task notice_hiding {
  loop {
    await Window.wait_for(["visibilitychange"])
    if not Window.is_visible() { interrupt(:hiding) }
  }
}

// On the first screen, the ibex shows what it does.
task show_off {
  run while @screen == :welcome
  restart on pacing.chosen

  var rng = new_rng()
  loop {
    await ibex.get_ready()
    await ibex.stroll(setter.set_trio(5, edit rng).tangled, pacing.chosen, is_heard: false)
    await sleep(3s)
  }
}
