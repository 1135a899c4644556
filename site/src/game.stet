// What's happening on the page, and every way in which that can change.
import random { Rng }
import storage
import widgets/dialog
import ./climb { Climb, Direction, Taps }
import ./cliff { Ledge }
import ./ibex
import ./logbook { Entry }
import ./progress { Bookmark, Overtaken, Progress }
import ./round { Round }
import ./setter
import ./sound
import ./trio { Kind }

// This is long enough to see her top out or fall.
const time_to_finish = 1100ms

pub type Phase = watching | interrupted | climbing | finishing | reviewing

// A practice climb has no kind or bookmark, and isn't scored.
pub data Attempt {
  climb: Climb,
  kind: Kind?,
  bookmark: Bookmark?,
  title: Text,
  phase: Phase = :watching,
}

pub type Screen =
  | welcome
  | turnaround
  | attempt(Attempt)
  | overtaken(Direction)
  | card(Entry)
  | logbook

// Every change goes through `change`, which starts from what's stored, since a tab may not have
// heard what another has done.
live stored = storage.slot("outing", Progress(), on.outside_change: notice_other_tab())
pub live underway: Round? = @stored.value.outing?.underway

pub var screen = first_screen()

// The outing that her latest answer ended, if it did.
pub var latest: Entry? = none

pub live attempt: Attempt? = if @screen is :attempt(current) { current } else { none }
pub live phase: Phase? = @attempt?.phase

pub live direction: Direction = match @screen {
  :attempt(current) => current.climb.direction
  :turnaround => :down
  :overtaken(last_direction) => last_direction
  :welcome | :card(_) | :logbook => :up
}

// Until she answers, the route on the screen is the one that her answer will be kept against.
tested claim if @attempt is some(current)
    and current.kind is not none
    and current.phase is :watching | :interrupted | :climbing {
  @underway is some(round)
    and round.next_kind() == current.kind
    and round.next_climb() == Climb { ..current.climb, taps: [] }
}

fn new_seed() -> Int { Random.below(1 << 48) }

fn new_rng() -> Rng { random.new(new_seed()) }

fn first_screen() -> Screen {
  if @underway?.direction == :down { :turnaround } else { :welcome }
}

pub fn set_out() { @screen = first_screen() }

pub fn open_logbook() { @screen = :logbook }

pub fn open_card(entry: Entry) { @screen = :card(entry) }

// An outing goes into the logbook the moment that it's over, in case she never opens its card. If
// there's no room, it's tried again as each tab opens.
fn log_ended_outings() {
  for entry in copy @stored.value.unlogged {
    if logbook.add(entry) { @stored.change(it => it.forget([entry])) }
  }
}

task log_leftovers { log_ended_outings() }

pub fn erase_logbook() {
  logbook.erase()
  @stored.change(it => it.forget(copy it.unlogged))
}

fn notice_other_tab() {
  if @screen is :welcome | :turnaround { return set_out() }
  if @phase is none | some(:finishing | :reviewing) { return }
  if @attempt?.bookmark is some(bookmark) and @stored.value.bookmark() != bookmark { give_way() }
}

fn give_way() { @screen = :overtaken(@direction) }

pub fn practice() {
  var rng = new_rng()
  climb = Climb { route: setter.set_practice(edit rng), direction: @direction }
  begin(Attempt { climb, kind: none, bookmark: none, title: "Practice" })
}

// Shows the outing's next route, and sets out on a new outing if none is underway.
pub fn start_climb() {
  seed = new_seed()
  @stored.change(it => it.carry_on(seed))

  bookmark = @stored.value.bookmark() else return
  round = bookmark.round
  climb = round.next_climb() else return
  title = "Route {round.answers.size + 1} of {round.order.size}"
  begin(Attempt { climb, kind: round.next_kind(), bookmark, title })
}

fn begin(take next: Attempt) {
  sound.prepare()
  @screen = :attempt(next)
}

// Leaves a review for whatever comes next.
pub fn go_on() {
  if @latest is some(entry) { open_card(entry) } else { carry_on() }
}

pub live is_turning_around = @direction == :up and @underway?.direction == :down

pub fn carry_on() {
  if @is_turning_around { @screen = :turnaround } else { start_climb() }
}

pub action ask_to_stop() {
  skip if running

  interrupt()
  outing_number = copy @stored.value.outing_number
  detail = if @stored.value.outing?.rounds.size == 0 {
    "You haven't finished a round, so there will be no route card."
  } else {
    "Your route card will cover the rounds that you've finished."
  }

  if not await dialog.confirm(
    "End this outing?",
    detail: detail,
    accept: "End it",
    decline: "Keep climbing",
  ) {
    return
  }

  now = Clock.now()
  ended = @stored.change(it => it.end(outing_number, now)) catch Overtaken(_) { return give_way() }
  log_ended_outings()
  if ended is some(entry) { open_card(entry) } else { set_out() }
}

fn move_phase(from: Phase, to: Phase) {
  if edit @screen is :attempt(current) and current.phase == from { current.phase = to }
}

// A route that she couldn't watch to its end is shown again, since a fall would prove nothing.
pub fn interrupt() { move_phase(:watching, :interrupted) }

pub fn watch_again() { move_phase(:interrupted, :watching) }

pub fn tap(ledge: Ledge) {
  if edit @screen is :attempt(current) and current.phase == :climbing {
    if current.climb.tap(ledge) { sound.footstep() }
  }
}

pub fn step_back() {
  if edit @screen is :attempt(current) and current.phase == :climbing { current.climb.step_back() }
}

pub live has_tapped =
  @attempt is some(current) and current.phase == :climbing and not current.climb.taps.is_empty()

// Nothing is judged until she says that she's done, which is what lets a ledge be skipped.
pub fn finish() {
  if not @has_tapped { return }
  current = @attempt else return
  if current.bookmark is some(bookmark) {
    record(bookmark, current.climb.taps) catch Overtaken(_) { return give_way() }
  }

  move_phase(:climbing, :finishing)
  if current.climb.is_clean() { sound.yodel() } else { sound.fall() }
}

fn record(bookmark: Bookmark, taps: Taps) {
  (seed, now) = (new_seed(), Clock.now())
  @latest = @stored.change(it => it.answer(bookmark, taps, seed, now))
  log_ended_outings()
}

task show_route {
  run while @phase == :watching

  current = @attempt else return
  await ibex.stroll(current.climb.route)
  move_phase(:watching, :climbing)
}

task call_ibex_back {
  run while @phase == :interrupted or @screen is :overtaken(_)

  ibex.wait_in_meadow()
}

task show_review {
  run while @phase == :finishing

  await sleep(time_to_finish)
  move_phase(:finishing, :reviewing)
}

task notice_hiding {
  loop {
    await Window.wait_for(["visibilitychange"])
    if not Window.is_visible() { interrupt() }
  }
}

// On the first screen, the ibex shows what it does.
task show_off {
  run while @screen == :welcome

  var rng = new_rng()
  loop {
    await ibex.stroll(setter.set_trio(5, edit rng).tangled, is_heard: false)
    await sleep(3s)
  }
}
