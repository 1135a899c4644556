import test_tabs { css, open_tab, wait }
import ./cliff { Ledge }
import ./climb { Climb, Direction }
import ./helpers/player {
  answer, climb_cleanly, end_outing, fall_three_times, press_on, tap_all, watch,
}
import ./helpers/reader { eyebrow, heading, headline_shown }
import ./helpers/samples { route_over }
import ./helpers/saves { climbs_in, logged_rounds }

with test_tabs

test "a reload between routes keeps her finished climbs" {
  set_time_limit(2m)
  tab = open_tab("/")
  climb_cleanly(tab, 1)

  tab.reload()
  tab.click("Carry on")
  expect eyebrow(tab) == "Going up · 4 ledges · Route 2 of 3"
  expect watch(tab).size == 4 and tab.is_visible("0 tapped")
}

test "a reload in the middle of a fall doesn't undo it" {
  set_time_limit(2m)
  tab = open_tab("/")
  press_on(tab)
  tap_all(tab, watch(tab)[1..])
  press_on(tab)

  tab.reload()
  tab.click("Carry on")
  expect eyebrow(tab) == "Going up · 4 ledges · Route 2 of 3"
}

test "after a reload on the way down, she's reminded to go backward" {
  set_time_limit(2m)
  tab = open_tab("/")
  fall_three_times(tab)
  tab.reload()

  expect heading(tab) == "Now for the way down"
}

test "two tabs share one outing" {
  set_time_limit(2m)
  (first, second) = (open_tab("/"), open_tab("/"))
  climb_cleanly(first, 1)
  second.click("Carry on")

  expect eyebrow(second) == "Going up · 4 ledges · Route 2 of 3"
}

test "ending early scores only whole rounds" {
  set_time_limit(2m)
  tab = open_tab("/")
  climb_cleanly(tab, 4)
  end_outing(tab)

  expect tab.texts(css(".spans dd")) == ["4", "4", "4", "–", "–"]
}

test "a climber who falls and then gives up isn't told that she never fell" {
  set_time_limit(2m)
  tab = open_tab("/")
  for skipped in [0, 0, 0, 1, 1] {
    press_on(tab)
    answer(tab, watch(tab)[skipped..])
  }

  end_outing(tab)

  expect headline_shown(tab) == "It's too close to call"
}

test "ending before a round is finished goes back to the start" {
  tab = open_tab("/")
  press_on(tab)
  tab.click("End outing")
  expect tab.has_text(css("dialog"), "there will be no route card")
  tab.click("End it")

  expect tab.is_visible("Start climbing") and not tab.is_visible("End outing")
}

test "the ibex waits while she thinks about ending" {
  tab = open_tab("/")
  press_on(tab)
  wait(500ms)
  tab.click("End outing")
  wait(10s)
  tab.click("Keep climbing")
  tab.click("Watch from the start")

  expect watch(tab).size == 4
}

test "she can play although nothing can be saved" {
  set_time_limit(2m)
  tab = open_tab("/")
  tab.set_storage_full(true)
  climb_cleanly(tab, 1)
  press_on(tab)

  expect eyebrow(tab) == "Going up · 4 ledges · Route 2 of 3"
}

test "a damaged save gives a fresh start" {
  tab = open_tab("/")
  tab.store(:local, "outing", `{"outing":{"rounds":[7]}}`)
  tab.reload()
  tab.click("Start climbing")

  expect eyebrow(tab) == "Going up · 4 ledges · Route 1 of 3"
}

// Each of these is wrong in its own way, so an answer that's altered or misfiled would show.
fn wrong_answers(route: List<Ledge>) -> List<List<Ledge>> {
  [
    route[1..].list(),
    route + [route[0]],
    route.reversed(),
    route,
    [route[3], route[1], route[3], route[1], route[0]],
  ]
}

test "the logbook keeps each answer as she tapped it, beside the route that she watched" {
  set_time_limit(2m)
  tab = open_tab("/")
  var played = List<Climb>()
  for number, direction in [Direction.up, :up, :up, :down, :down] {
    if number == 3 { tab.click("Turn around") }
    press_on(tab)
    route = watch(tab)
    taps = wrong_answers(route)[number]
    answer(tab, taps)
    played.push(Climb { route: route_over(route), direction, taps })
  }

  expect climbs_in(logged_rounds(tab)) == played
}

test "practice in the middle of an outing leaves its answers alone" {
  set_time_limit(2m)
  tab = open_tab("/")
  climb_cleanly(tab, 1)
  saved = tab.stored(:local, "outing")
  tab.reload()
  tab.click("Practice first")
  answer(tab, watch(tab))

  expect saved is not none and tab.stored(:local, "outing") == saved
}

test "after a whole round she's told what ending would cost, and can keep climbing" {
  set_time_limit(2m)
  tab = open_tab("/")
  climb_cleanly(tab, 3)
  tab.click("End outing")
  expect tab.is_visible("Your route card will cover the rounds that you've finished.")
  tab.click("Keep climbing")
  press_on(tab)

  expect eyebrow(tab) == "Going up · 5 ledges · Route 1 of 3"
}
