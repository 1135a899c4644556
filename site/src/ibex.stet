// Where the ibex is on its stroll.
import ./cliff { Ledge }
import ./geometry { Point }
import ./route { Route }

// Every hop takes the same time, so a long leap gives her no longer to look.
const time_per_hop = 1s
const time_to_land = 500ms

// The places where it has stood on this stroll. Only the last two are ever drawn from.
pub var trail: List<Point> = [cliff.summit]

// Each stroll has a number of its own, so that the ibex reappears in the meadow and doesn't slide
// down to it.
pub var stroll_number = 0

pub live ledge: Ledge? = cliff.ledges.first_where(it => cliff.position(it) == @trail.last())

pub fn wait_in_meadow() {
  @trail = [cliff.meadow]
  @stroll_number += 1
}

// Takes the ibex from the meadow, by the route's ledges, to the summit.
pub fn stroll(route: Route) {
  wait_in_meadow()
  for stop in route.ledges.map(it => cliff.position(it)) + [cliff.summit] {
    await sleep(time_per_hop)
    @trail.push(stop)
  }

  await sleep(time_to_land)
}
