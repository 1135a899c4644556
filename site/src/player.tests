// Plays the game as a person would, by watching where the ibex is drawn.
import json
import test_tabs { BrowserTab, css, wait }
import ./cliff { Ledge }
import ./ledges { name_of }
import ./outing { Outing }
import ./route { Route }

pub fn is_standing_at(tab: BrowserTab, figure: Str, x: Int, y: Int) -> Bool {
  style = tab.attribute(css("#{figure}"), "style") else ""
  style.contains("translate({x}px, {y}px)")
}

pub fn ledge_under(tab: BrowserTab, figure: Str) -> Ledge? {
  try cliff.ledges.first_where(ledge => {
    is_standing_at(tab, figure, cliff.position(ledge).x, cliff.position(ledge).y)
  })
}

// Waits for her turn, and gives the ledges that the ibex stood on.
pub fn watch(tab: BrowserTab) -> List<Ledge> {
  expect tab.is_visible("Watch the ibex")
  var seen = List<Ledge>()
  wait(600ms)
  while tab.is_visible("Watch the ibex") {
    if ledge_under(tab, "ibex") is some(ledge) { seen.push(ledge) }
    wait(1s)
  }

  seen
}

pub fn tap_all(tab: BrowserTab, ledges: [Ledge]) {
  for ledge in ledges { tab.click(name_of(ledge)) }
}

pub fn pace_shown(tab: BrowserTab) -> Text { tab.texts(css(".pace-button")).join("") }

// Presses the pace button until it shows this pace.
pub fn choose_pace(tab: BrowserTab, pace: Str) {
  for _ in 0..2 {
    if pace_shown(tab) != "Pace {pace}" { tab.click(css(".pace-button")) }
  }

  expect pace_shown(tab) == "Pace {pace}"
}

// Watches at any pace, and gives the ledges that the ibex stood on. Her turn has to come after just
// this long.
pub fn watch_for(tab: BrowserTab, time: Duration) -> List<Ledge> {
  var seen = List<Ledge>(), left = time - 1ms
  while left > 0ms {
    step = min(left, 600ms)
    wait(step)
    left -= step
    if ledge_under(tab, "ibex") is some(ledge) and seen.last() != ledge { seen.push(ledge) }
  }

  expect heading(tab) == "Watch the ibex"
  wait(1ms)
  expect heading(tab) == "Your turn 0 tapped"
  seen
}

// Presses the guide's main button, whatever it says.
pub fn press_on(tab: BrowserTab) { tab.click(css(".guide .primary")) }

// Carries on with this outing, and gives the route that's due.
pub fn resume(tab: BrowserTab, outing: Outing) -> Route {
  tab.store(:local, "outing", "\{\"outing\":{json.encode(outing)}}")
  tab.reload()
  press_on(tab)
  outing.underway?.next_climb()?.route else panic("the outing is underway")
}

// Taps the ledges, finishes, and waits for the review.
pub fn answer(tab: BrowserTab, ledges: [Ledge]) {
  tap_all(tab, ledges)
  press_on(tab)
  wait(2s)
}

pub fn heading(tab: BrowserTab) -> Text { tab.texts(css(".guide h2")).join("") }

pub fn stage(tab: BrowserTab) -> Text { tab.texts(css(".guide .eyebrow")).join("") }

// Plays a round going up, in which she leaves off the first ledge of every route.
pub fn fall_three_times(tab: BrowserTab) {
  for _ in 0..3 {
    press_on(tab)
    answer(tab, watch(tab)[1..])
  }
}

pub fn climb_cleanly(tab: BrowserTab, routes: Int) {
  for _ in 0..routes {
    press_on(tab)
    answer(tab, watch(tab))
  }
}

pub fn end_outing(tab: BrowserTab) {
  tab.click("End outing")
  tab.click("End it")
}

pub fn outings_listed(tab: BrowserTab) -> Int {
  tab.click("Logbook")
  tab.count(css("tbody button"))
}

// Plays from the first screen to the route card. She leaves off the first ledge of any route that's
// longer than her limit, which may depend on the route and on whether she's going down.
pub fn play_outing(tab: BrowserTab, limit: fn(Route, Bool) -> Int) {
  while tab.count(css(".paper")) == 0 {
    press_on(tab)
    if not tab.is_visible("Watch the ibex") { continue }
    route = Route.of(watch(tab)) else panic("the ibex didn't take a route")
    is_down = stage(tab).starts_with("Going down")
    wanted = if is_down { route.ledges.reversed() } else { route.ledges }
    answer(tab, wanted[if route.size() > limit(route, is_down) { 1 } else { 0 }..])
  }
}

// The ledges as a drawn line lists them.
pub fn points(ledges: [Ledge]) -> Text {
  ledges.map(ledge => cliff.position(ledge)).map(at => "{at.x},{at.y}").join(" ")
}
