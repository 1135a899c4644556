// Choosing a pace, and which routes are then shown at it.
import test_tabs { BrowserTab, css, open_blank_tab, open_tab, wait }
import ./cliff
import ./helpers/interruptions { Interruption, interrupt }
import ./helpers/player {
  answer, choose_pace, erase_in, expect_even_stroll, press_on, tap_all, watch, watch_for,
}
import ./helpers/reader { eyebrow, heading, is_standing_at, ledge_under, pace_shown }
import ./helpers/samples { entry_with }
import ./helpers/saves {
  open_logbook, outing_before_trials, route_due, routes_underway, stored_list, trial_before_paces,
}

with test_tabs

fn note(tab: BrowserTab) -> Text { tab.texts(css(".pace-note")).join("") }

// The ibex on the first screen has just been put in the meadow.
fn expect_first_leaps(tab: BrowserTab, apart: Duration) {
  expect is_standing_at(tab, "ibex", cliff.meadow.x, cliff.meadow.y)
  for gap in [1s, apart, apart, apart, apart] {
    here = ledge_under(tab, "ibex")
    wait(gap - 1ms)
    expect ledge_under(tab, "ibex") == here
    wait(1ms)
    expect ledge_under(tab, "ibex") != here
  }
}

test "in a new browser the pace is Steady, and the ibex leaps once a second" {
  tab = open_tab("/")
  expect pace_shown(tab) == "Pace Steady"
  expect_first_leaps(tab, 1s)
  tab.click("Start climbing")

  expect route_due(tab).size() == 4
  expect_even_stroll(tab, route_due(tab))
}

test "at Brisk the ibex leaps 0.7 seconds apart, and a skipped ledge is still one mistake" {
  tab = open_tab("/")
  wait(2500ms)
  choose_pace(tab, "Brisk")
  expect_first_leaps(tab, 700ms)
  tab.click("Start climbing")
  route = route_due(tab)
  expect_even_stroll(tab, route, apart: 700ms)
  answer(tab, route.ledges[..1] + route.ledges[2..])

  expect heading(tab) == "1 mistake"
}

test "her choice is kept for every tab, for the first screen and practice, and through Erase" {
  set_time_limit(2m)
  first = open_logbook(stored_list([entry_with(1, 4, 4, 4)]))
  choose_pace(first, "Gentle")
  first.reload()
  second = open_tab("/")
  expect pace_shown(first) == "Pace Gentle" and pace_shown(second) == "Pace Gentle"
  expect_first_leaps(second, 1500ms)
  second.click("Practice first")
  expect watch_for(second, 5900ms).size == 3

  first.click("Logbook")
  erase_in(first)
  first.reload()
  expect pace_shown(first) == "Pace Gentle"

  choose_pace(second, "Brisk")
  expect pace_shown(first) == "Pace Brisk"
}

test "a choice that can't be read is Steady, and she can choose again" {
  set_time_limit(3m)
  tab = open_tab("/")
  choose_pace(tab, "Brisk")
  tab.store(:local, "pace", each("nonsense", `"sprint"`, "", "null", "2", `{"brisk":1}`))
  tab.reload()
  expect pace_shown(tab) == "Pace Steady"
  expect_first_leaps(tab, 1s)

  choose_pace(tab, "Gentle")
  tab.reload()
  expect pace_shown(tab) == "Pace Gentle"
}

test "with storage full, her choice still holds in this tab" {
  tab = open_tab("/")
  tab.set_storage_full(true)
  choose_pace(tab, "Gentle")
  press_on(tab)

  expect watch_for(tab, 7400ms).size == 4
}

// With four ledges, her turn comes at 5.4 seconds at Steady, and at 4.2 at Brisk.
test "a choice in any tab, at any moment, interrupts nothing and leaves a round with one pace" {
  set_time_limit(5m)
  tab = open_tab("/")
  chooser = if each(false, true) { open_tab("/") } else { copy tab }
  (moment, first_turn) = each((999ms, 4200ms), (1s, 5400ms), (5399ms, 5400ms))
  press_on(tab)
  (route, routes) = (route_due(tab), routes_underway(tab))
  wait(moment)
  choose_pace(chooser, "Brisk")
  _ = watch_for(tab, first_turn - moment)
  answer(tab, route.ledges)
  for number in 2..=3 {
    press_on(tab)
    expect eyebrow(tab).ends_with("Route {number} of 3") and routes_underway(tab) == routes
    answer(tab, watch_for(tab, first_turn))
  }

  press_on(tab)
  expect watch_for(tab, 4900ms).size == 5
}

test "a choice in her turn keeps her taps, and the arrow keys still go to the ledges" {
  tab = open_tab("/")
  press_on(tab)
  route = watch(tab)
  tap_all(tab, route[..2])
  choose_pace(tab, "Brisk")
  tab.press("up")
  expect tab.is_focused("Lowest tier, far left") and pace_shown(tab) == "Pace Brisk"

  answer(tab, route[2..])
  expect heading(tab) == "A clean climb"
}

test "a round keeps its pace through a reload and practice, but not if it starts over" {
  set_time_limit(2m)
  tab = open_tab("/")
  choose_pace(tab, "Gentle")
  press_on(tab)
  answer(tab, watch_for(tab, 7400ms))
  choose_pace(tab, "Brisk")
  tab.reload()
  tab.click("Practice first")
  answer(tab, watch_for(tab, 3500ms))
  tab.click("Climb for real")
  expect watch_for(tab, 7400ms).size == 4 and eyebrow(tab).ends_with("Route 2 of 3")

  _ = interrupt(tab, :reload)
  wait(1s)
  tab.click("Watch a new route")
  expect watch_for(tab, 4200ms).size == 4 and eyebrow(tab).ends_with("Route 1 of 3")
}

test "an outing or a trial from before there were paces finishes its round at Steady" {
  set_time_limit(2m)
  (stored, routes_left, next_length, next_turn) =
    each((outing_before_trials, 2, 6, 5600ms), (trial_before_paces, 1, 5, 4900ms))
  tab = open_tab("/")
  choose_pace(tab, "Brisk")
  tab.store(:local, "outing", stored)
  tab.reload()
  for _ in 0..routes_left {
    press_on(tab)
    answer(tab, watch_for(tab, 6400ms))
  }

  press_on(tab)
  expect watch_for(tab, next_turn).size == next_length
}

test "she's told that her choice has to wait, for just as long as it does" {
  set_time_limit(2m)
  (tab, other) = (open_tab("/"), open_tab("/"))
  press_on(tab)
  choose_pace(tab, "Brisk")
  expect note(tab) == ""
  wait(1s)
  choose_pace(tab, "Gentle")
  expect note(tab) == "This round stays Brisk"
  answer(tab, watch_for(tab, 3200ms))
  expect note(tab) == "This round stays Brisk" and note(other) == note(tab)
  choose_pace(tab, "Brisk")
  expect note(tab) == ""

  choose_pace(tab, "Steady")
  press_on(tab)
  answer(tab, watch_for(tab, 4200ms))
  press_on(tab)
  wait(1s)
  expect note(tab) == "This round stays Brisk"
  if each(false, true) {
    answer(tab, watch_for(tab, 3200ms))
  } else {
    _ = interrupt(tab, each(Interruption.hiding, :reload))
  }

  expect note(tab) == "" and note(other) == ""
}

test "neither the header nor its note covers a ledge or the summit" {
  set_time_limit(2m)
  tab = open_tab("/")
  (width, height) = each((320, 568), (740, 360), (800, 360), (800, 600))
  tab.resize(width, height)
  tab.store(:local, "outing", trial_before_paces)
  tab.reload()
  choose_pace(tab, "Gentle")
  press_on(tab)
  tap_all(tab, watch(tab))

  targets = tab.bounding_boxes(css(".ledge .reach, .goal .sign"))
  expect note(tab) == "This pair stays Steady" and not tab.overflows_horizontally(css("html"))
  for box in tab.bounding_boxes(css("header button, .pace-note")) {
    expect not targets.any(target => target.overlaps(box)) and box.x + box.width <= F64(width)
  }
}

test "the keyboard alone reaches every pace from the first screen" {
  tab = open_tab("/")
  for _ in 0..2 { tab.press("shift+tab") }
  expect tab.is_focused("Pace: Steady")
  for (key, pace) in [("enter", "Brisk"), ("space", "Gentle"), ("enter", "Steady")] {
    tab.press(key)
    expect pace_shown(tab) == "Pace {pace}" and tab.is_focused("Pace: {pace}")
  }
}

test "two quick presses go on two paces" {
  tab = open_tab("/")
  tab.double_click("Pace: Steady")

  expect pace_shown(tab) == "Pace Gentle"
}

test "on a small phone, with an outing unfinished, a finger can reach every button" {
  tab = open_blank_tab()
  tab.add_touch_screen()
  tab.visit("/")
  tab.resize(320, 568)
  tab.store(:local, "outing", outing_before_trials)
  tab.reload()
  for pace in ["Steady", "Brisk", "Gentle"] {
    boxes = tab.bounding_boxes(css("h1, button"))
    expect boxes.size == 8 and not tab.overflows_horizontally(css("html"))
    expect boxes.all(box => box.x >= 0.0 and box.x + box.width <= 320.0)
    expect boxes.all(box => boxes.count(other => box.overlaps(other)) == 1)
    expect tab.bounding_boxes(css("button")).all(box => box.width > 40.0 and box.height > 40.0)
    tab.tap("Pace: {pace}")
  }
}
