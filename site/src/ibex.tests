import random
import test_tabs { css, open_tab, wait }
import ./outing { Outing }
import ./helpers/player { choose_pace, expect_even_stroll, resume, watch }
import ./helpers/saves { route_due }

with test_tabs

test "the ibex takes the route that was set, at one pace for every kind, length and direction" {
  set_time_limit(6m)
  tab = open_tab("/")
  (pace, apart) = each((Pace.gentle, 1500ms), (Pace.steady, 1s), (Pace.brisk, 700ms))
  choose_pace(tab, pace.label)
  var rng = random.new(1)
  var outing = Outing(edit rng), shown = 0
  while outing.underway?.next_climb() is some(climb) {
    expect_even_stroll(tab, resume(tab, outing), apart: apart)
    outing.offer_pace(pace)
    outing.record(climb.wanted(), edit rng)
    shown += 1
  }

  // That's three kinds going up and two going down, at each of seven lengths.
  expect shown == 35
}

test "a route that's shown again is the same one, at the same pace" {
  tab = open_tab("/")
  var rng = random.new(1)
  route = resume(tab, Outing(edit rng))
  wait(each(200ms, 700ms, 999ms))
  tab.hide()
  tab.show()
  tab.click("Watch from the start")

  expect_even_stroll(tab, route)
}

test "the route that takes an interrupted one's place is shown at the same pace" {
  tab = open_tab("/")
  var rng = random.new(1)
  _ = resume(tab, Outing(edit rng))
  wait(each(1200ms, 2700ms, 5399ms))
  tab.hide()
  tab.show()
  tab.click("Watch a new route")

  expect_even_stroll(tab, route_due(tab))
}

test "on the summit, the ibex faces the same way whichever side it came from" {
  set_time_limit(2m)
  tab = open_tab("/")
  var last_ledges = Set<Int>()
  for seed in 0..12 {
    var rng = random.new(seed)
    _ = resume(tab, Outing(edit rng))
    last_ledges.add(watch(tab)[3])
    expect tab.count(css("#ibex .facing-left")) == 0
  }

  expect last_ledges.size == cliff.ledges_per_tier
}
