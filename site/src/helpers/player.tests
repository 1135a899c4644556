// Plays the game as a person would, by watching where the ibex is drawn.
import json
import test_tabs { BrowserTab, css, wait }
import ../cliff { Ledge }
import ../geometry { Point }
import ../ledges { name_of }
import ../outing { Outing }
import ../route { Route }
import ./reader { eyebrow, heading, is_standing_at, ledge_under, pace_shown }

// Waits for her turn, and gives the ledges that the ibex stood on.
pub fn watch(tab: BrowserTab) -> List<Ledge> {
  expect tab.is_visible("Watch the ibex")
  var seen = List<Ledge>()
  wait(600ms)
  while tab.is_visible("Watch the ibex") {
    if ledge_under(tab, "ibex") is some(ledge) { seen.push(ledge) }
    wait(1s)
  }

  seen
}

// Watches at any pace, and gives the ledges that the ibex stood on. Her turn has to come after just
// this long.
pub fn watch_for(tab: BrowserTab, time: Duration) -> List<Ledge> {
  var seen = List<Ledge>(), left = time - 1ms
  while left > 0ms {
    step = min(left, 600ms)
    wait(step)
    left -= step
    if ledge_under(tab, "ibex") is some(ledge) and seen.last() != ledge { seen.push(ledge) }
  }

  expect heading(tab) == "Watch the ibex"
  wait(1ms)
  expect heading(tab) == "Your turn 0 tapped"
  seen
}

fn is_at(tab: BrowserTab, place: Point) -> Bool { is_standing_at(tab, "ibex", place.x, place.y) }

// The ibex waits a second, and then its leaps are so far apart, to the millisecond. Her turn comes
// as it lands on the summit.
pub fn expect_even_stroll(tab: BrowserTab, route: Route, apart: Duration = 1s) {
  var here = cliff.meadow
  for next in route.ledges.map(it => cliff.position(it)) + [cliff.summit] {
    wait((if here == cliff.meadow { 1s } else { apart }) - 1ms)
    expect is_at(tab, here)
    wait(1ms)
    expect is_at(tab, next)
    here = next
  }

  wait(399ms)
  expect heading(tab) == "Watch the ibex"
  wait(1ms)
  expect heading(tab) == "Your turn 0 tapped" and is_at(tab, cliff.summit)
}

pub fn tap_all(tab: BrowserTab, ledges: [Ledge]) {
  for ledge in ledges { tab.click(name_of(ledge)) }
}

// Taps the ledges, finishes, and waits for the review.
pub fn answer(tab: BrowserTab, ledges: [Ledge]) {
  tap_all(tab, ledges)
  press_on(tab)
  wait(2s)
}

// Presses the guide's main button, whatever it says.
pub fn press_on(tab: BrowserTab) { tab.click(css(".guide .primary")) }

// Presses the main button until the ibex is about to set off. The page would drop a quick second
// press in the same place.
pub fn go_to_route(tab: BrowserTab) {
  while heading(tab) != "Watch the ibex" {
    wait(600ms)
    tab.click(css("main .primary"))
  }
}

// Carries on with this outing, and gives the route that's due.
pub fn resume(tab: BrowserTab, outing: Outing) -> Route {
  tab.store(:local, "outing", "\{\"outing\":{json.encode(outing)}}")
  tab.reload()
  press_on(tab)
  outing.underway?.next_climb()?.route else panic("the outing is underway")
}

// Presses the pace button until it shows this pace.
pub fn choose_pace(tab: BrowserTab, pace: Str) {
  for _ in 0..2 {
    if pace_shown(tab) != "Pace {pace}" { tab.click(css(".pace-button")) }
  }

  expect pace_shown(tab) == "Pace {pace}"
}

// Plays a round going up, in which she leaves off the first ledge of every route.
pub fn fall_three_times(tab: BrowserTab) {
  for _ in 0..3 {
    press_on(tab)
    answer(tab, watch(tab)[1..])
  }
}

pub fn climb_cleanly(tab: BrowserTab, routes: Int) {
  for _ in 0..routes {
    press_on(tab)
    answer(tab, watch(tab))
  }
}

// Plays from the first screen to the route card. She leaves off the first ledge of any route that's
// longer than her limit, which may depend on the route and on whether she's going down.
pub fn play_outing(tab: BrowserTab, limit: fn(Route, Bool) -> Int) {
  while tab.count(css(".paper")) == 0 {
    press_on(tab)
    if not tab.is_visible("Watch the ibex") { continue }
    route = Route.of(watch(tab)) else panic("the ibex didn't take a route")
    is_down = eyebrow(tab).starts_with("Going down")
    wanted = if is_down { route.ledges.reversed() } else { route.ledges }
    answer(tab, wanted[if route.size() > limit(route, is_down) { 1 } else { 0 }..])
  }
}

pub fn end_outing(tab: BrowserTab) {
  tab.click("End outing")
  tab.click("End it")
}

pub fn erase_in(tab: BrowserTab) {
  tab.click("Erase logbook")
  tab.click("Erase")
}
