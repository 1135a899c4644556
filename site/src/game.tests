import json { Json }
import test_tabs { css, open_tab, wait }
import ./helpers/player { answer, fall_three_times, press_on, tap_all, watch }
import ./helpers/reader { heading, stage }
import ./helpers/samples { route_over }

with test_tabs

test "a reload between routes keeps her finished climbs" {
  set_time_limit(2m)
  tab = open_tab("/")
  press_on(tab)
  answer(tab, watch(tab))

  tab.reload()
  tab.click("Carry on")
  expect stage(tab) == "Going up · 4 ledges · Route 2 of 3"
  expect watch(tab).size == 4 and tab.is_visible("0 tapped")
}

test "a reload in the middle of a fall doesn't undo it" {
  set_time_limit(2m)
  tab = open_tab("/")
  press_on(tab)
  tap_all(tab, watch(tab)[1..])
  press_on(tab)

  tab.reload()
  tab.click("Carry on")
  expect stage(tab) == "Going up · 4 ledges · Route 2 of 3"
}

test "after a reload on the way down, she's reminded to go backward" {
  set_time_limit(2m)
  tab = open_tab("/")
  fall_three_times(tab)
  tab.reload()

  expect heading(tab) == "Now for the way down"
}

test "two tabs share one outing" {
  set_time_limit(2m)
  (first, second) = (open_tab("/"), open_tab("/"))
  press_on(first)
  answer(first, watch(first))
  second.click("Carry on")

  expect stage(second) == "Going up · 4 ledges · Route 2 of 3"
}

test "ending early scores only whole rounds" {
  set_time_limit(2m)
  tab = open_tab("/")
  for _ in 0..4 {
    press_on(tab)
    answer(tab, watch(tab))
  }

  tab.click("End outing")
  tab.click("End it")

  expect tab.texts(css(".spans dd")) == ["4", "4", "4", "–", "–"]
}

test "a climber who falls and then gives up isn't told that she never fell" {
  set_time_limit(2m)
  tab = open_tab("/")
  for skipped in [0, 0, 0, 1, 1] {
    press_on(tab)
    answer(tab, watch(tab)[skipped..])
  }

  tab.click("End outing")
  tab.click("End it")

  expect tab.texts(css(".headline h2")) == ["It's too close to call"]
}

test "ending before a round is finished goes back to the start" {
  tab = open_tab("/")
  press_on(tab)
  tab.click("End outing")
  expect tab.has_text(css("dialog"), "there will be no route card")
  tab.click("End it")

  expect tab.is_visible("Start climbing") and not tab.is_visible("End outing")
}

test "the ibex waits while she thinks about ending" {
  tab = open_tab("/")
  press_on(tab)
  wait(500ms)
  tab.click("End outing")
  wait(10s)
  tab.click("Keep climbing")
  tab.click("Watch from the start")

  expect watch(tab).size == 4
}

test "she can play although nothing can be saved" {
  set_time_limit(2m)
  tab = open_tab("/")
  tab.set_storage_full(true)
  press_on(tab)
  answer(tab, watch(tab))
  press_on(tab)

  expect stage(tab) == "Going up · 4 ledges · Route 2 of 3"
}

test "a damaged save gives a fresh start" {
  tab = open_tab("/")
  tab.store(:local, "outing", `{"outing":{"rounds":[7]}}`)
  tab.reload()
  tab.click("Start climbing")

  expect stage(tab) == "Going up · 4 ledges · Route 1 of 3"
}

data SavedLogbook { entries: List<logbook.Entry> }
SavedLogbook is Json

// Each of these is wrong in its own way, so an answer that's altered or misfiled would show.
fn wrong_answers(route: List<Ledge>) -> List<List<Ledge>> {
  [
    route[1..].list(),
    route + [route[0]],
    route.reversed(),
    route,
    [route[3], route[1], route[3], route[1], route[0]],
  ]
}

test "the logbook keeps each answer as she tapped it, beside the route that she watched" {
  set_time_limit(2m)
  tab = open_tab("/")
  var played = List<Climb>()
  for number, direction in [Direction.up, :up, :up, :down, :down] {
    if number == 3 { tab.click("Turn around") }
    press_on(tab)
    route = watch(tab)
    taps = wrong_answers(route)[number]
    answer(tab, taps)
    played.push(Climb { route: route_over(route), direction, taps })
  }

  saved = json.decode<SavedLogbook>(tab.stored(:local, "logbook") else "")
  rounds = saved.entries.flat_map(entry => entry.outing.rounds)
  expect rounds.flat_map(round => round.order.filter_map(kind => round.climb(kind))) == played
}

test "practice in the middle of an outing leaves its answers alone" {
  set_time_limit(2m)
  tab = open_tab("/")
  press_on(tab)
  answer(tab, watch(tab))
  saved = tab.stored(:local, "outing")
  tab.reload()
  tab.click("Practice first")
  answer(tab, watch(tab))

  expect saved is not none and tab.stored(:local, "outing") == saved
}
