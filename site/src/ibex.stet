// Where the ibex is on its stroll.
import ./cliff { Ledge }
import ./geometry { Point }
import ./pace { Pace }
import ./route { Route }
import ./sound

// Every hop takes the same time, so a long leap gives her no longer to look.
const time_in_air = 400ms
const time_to_get_ready = 1s

// The places where it has stood on this stroll. Only the last two are ever drawn from.
pub var trail: List<Point> = [cliff.summit]

// Each stroll has a number of its own, so that the ibex reappears in the meadow and doesn't slide
// down to it.
pub var stroll_number = 0

pub live ledge: Ledge? = cliff.ledges.first_where(it => cliff.position(it) == @trail.last())

pub fn wait_in_meadow() {
  @trail = [cliff.meadow]
  @stroll_number += 1
}

// This comes before each stroll.
pub fn get_ready() {
  claim before pause(time) { time == time_to_get_ready }
  claim if succeeds { pause.calls.size == 1 }

  wait_in_meadow()
  await pause(time_to_get_ready)
}

// Takes the ibex from the meadow, by the route's ledges, to the summit. It leaves at once.
pub fn stroll(route: Route, pace: Pace, is_heard: Bool = true) {
  // It keeps to the pace's timetable, whatever the route.
  claim before pause(time) { time == timetable(pause.calls.size, pace) }
  claim before leap_to(_) { pause.calls.size == 2 * leap_to.calls.size }
  claim if succeeds { pause.calls.size == 2 * route.size() + 1 }

  // It leaps to each of the route's ledges in order, and then to the summit.
  claim before leap_to(stop) { stop == stop_after(leap_to.calls.size, route) }
  claim if succeeds { leap_to.calls.size == route.size() + 1 }

  for done, stop in route.ledges.map(it => cliff.position(it)) + [cliff.summit] {
    invariant leap_to.calls.size == done and pause.calls.size == max(2 * done - 1, 0)

    if done > 0 { await pause(pace.time_on_ledge) }
    leap_to(stop)
    await pause(time_in_air)
    if is_heard { sound.hoofbeat() }
  }
}

// A claim can't name `sleep`, so a stroll does all its waiting here.
fn pause(time: Duration) { await sleep(time) }

fn leap_to(stop: Point) { @trail.push(stop) }

// It leaps and rests by turns.
spec fn timetable(pauses_so_far: Int, pace: Pace) -> Duration {
  if pauses_so_far % 2 == 1 { time_between_leaps(pace) - 400ms } else { 400ms }
}

spec fn time_between_leaps(pace: Pace) -> Duration {
  match pace {
    :gentle => 1500ms
    :steady => 1s
    :brisk => 700ms
  }
}

spec fn stop_after(leaps: Int, route: Route) -> Point {
  if route.ledges.get(leaps) is some(next) { cliff.position(next) } else { cliff.summit }
}
