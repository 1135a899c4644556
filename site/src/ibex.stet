// Where the ibex is on its stroll.
import ./cliff { Ledge }
import ./geometry { Point }
import ./route { Route }
import ./sound

// Every hop takes the same time, so a long leap gives her no longer to look.
const time_in_air = 400ms
const time_on_ledge = 600ms
const time_to_get_ready = 1s

// The places where it has stood on this stroll. Only the last two are ever drawn from.
pub var trail: List<Point> = [cliff.summit]

// Each stroll has a number of its own, so that the ibex reappears in the meadow and doesn't slide
// down to it.
pub var stroll_number = 0

pub live ledge: Ledge? = cliff.ledges.first_where(it => cliff.position(it) == @trail.last())

pub fn wait_in_meadow() {
  @trail = [cliff.meadow]
  @stroll_number += 1
}

// Takes the ibex from the meadow, by the route's ledges, to the summit.
pub fn stroll(route: Route, is_heard: Bool = true) {
  wait_in_meadow()
  await sleep(time_to_get_ready - time_on_ledge)
  for stop in route.ledges.map(it => cliff.position(it)) + [cliff.summit] {
    await sleep(time_on_ledge)
    @trail.push(stop)
    await sleep(time_in_air)
    if is_heard { sound.hoofbeat() }
  }
}
