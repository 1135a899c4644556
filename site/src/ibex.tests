import json
import random
import test_tabs { BrowserTab, css, open_tab, wait }
import ./outing { Outing }
import ./player { choose_pace, heading, is_standing_at, resume, watch }
import ./progress { Progress }

with test_tabs

fn is_at(tab: BrowserTab, place: Point) -> Bool { is_standing_at(tab, "ibex", place.x, place.y) }

// The ibex waits a second, and then its leaps are so far apart, to the millisecond. Her turn comes
// as it lands on the summit.
pub fn expect_even_stroll(tab: BrowserTab, route: Route, apart: Duration = 1s) {
  var here = cliff.meadow
  for next in route.ledges.map(it => cliff.position(it)) + [cliff.summit] {
    wait((if here == cliff.meadow { 1s } else { apart }) - 1ms)
    expect is_at(tab, here)
    wait(1ms)
    expect is_at(tab, next)
    here = next
  }

  wait(399ms)
  expect heading(tab) == "Watch the ibex"
  wait(1ms)
  expect heading(tab) == "Your turn 0 tapped" and is_at(tab, cliff.summit)
}

test "the ibex takes the route that was set, at one pace for every kind, length and direction" {
  set_time_limit(6m)
  tab = open_tab("/")
  (pace, apart) = each((Pace.gentle, 1500ms), (Pace.steady, 1s), (Pace.brisk, 700ms))
  choose_pace(tab, pace.label)
  var rng = random.new(1)
  var outing = Outing(edit rng), shown = 0
  while outing.underway?.next_climb() is some(climb) {
    expect_even_stroll(tab, resume(tab, outing), apart: apart)
    outing.offer_pace(pace)
    outing.record(climb.wanted(), edit rng)
    shown += 1
  }

  // That's three kinds going up and two going down, at each of seven lengths.
  expect shown == 35
}

test "a route that's shown again is the same one, at the same pace" {
  tab = open_tab("/")
  var rng = random.new(1)
  route = resume(tab, Outing(edit rng))
  wait(each(200ms, 700ms, 999ms))
  tab.hide()
  tab.show()
  tab.click("Watch from the start")

  expect_even_stroll(tab, route)
}

test "the route that takes an interrupted one's place is shown at the same pace" {
  tab = open_tab("/")
  var rng = random.new(1)
  _ = resume(tab, Outing(edit rng))
  wait(each(1200ms, 2700ms, 5399ms))
  tab.hide()
  tab.show()
  tab.click("Watch a new route")

  saved = json.decode<Progress>(tab.stored(:local, "outing") else "")
  expect_even_stroll(tab, saved.bookmark()?.round.next_climb()?.route else panic("a route is due"))
}

test "on the summit, the ibex faces the same way whichever side it came from" {
  set_time_limit(2m)
  tab = open_tab("/")
  var last_ledges = Set<Int>()
  for seed in 0..12 {
    var rng = random.new(seed)
    _ = resume(tab, Outing(edit rng))
    last_ledges.add(watch(tab)[3])
    expect tab.count(css("#ibex .facing-left")) == 0
  }

  expect last_ledges.size == cliff.ledges_per_tier
}
