// Once the ibex has left the meadow, that showing of a route is her only one.
import test_tabs { BrowserTab, css, open_tab, wait }
import ./cliff { Ledge }
import ./helpers/interruptions { Interruption, interrupt }
import ./helpers/player {
  answer, climb_cleanly, end_outing, fall_three_times, press_on, tap_all, watch,
}
import ./helpers/reader {
  eyebrow, heading, headline_shown, is_standing_at, ledge_under, outings_listed,
}
import ./helpers/saves { routes_underway }

with test_tabs

// Checks that she's told why the round starts over, and goes on to its first route.
fn start_over(tab: BrowserTab, why: Str, at: Str) {
  expect heading(tab) == "The round starts over" and tab.has_text(css(".guide"), why)
  expect eyebrow(tab) == at
  wait(1s)
  press_on(tab)
  expect eyebrow(tab) == at
}

test "a reload in her turn starts the round over, and only a fall is remembered of it" {
  set_time_limit(2m)
  tab = open_tab("/")
  climb_cleanly(tab, 3)
  press_on(tab)
  replaced = routes_underway(tab)
  answer(tab, watch(tab)[1..])
  press_on(tab)
  tap_all(tab, watch(tab)[..2])

  tab.reload()
  tab.click("Carry on")
  start_over(tab, "reload", "Going up · 5 ledges · Route 1 of 3")
  for number in 1..=3 {
    if number > 1 { press_on(tab) }
    route = watch(tab)
    expect not replaced.has(route)
    answer(tab, route)
  }

  end_outing(tab)
  expect tab.texts(css(".round h4")) == ["4 ledges", "5 ledges"]
  expect tab.texts(css(".round figcaption")).join(" ") == "Clean Clean Clean Clean Clean Clean"
  expect tab.texts(css("#spans-up dd")) == ["5", "5", "5"]
  expect headline_shown(tab) == "It's too close to call"
}

// The ibex leaves the meadow after a second, and her turn comes at 5.4 seconds.
test "an interruption costs the round just when it would give her a second look" {
  set_time_limit(5m)
  (how, moment) = (each(Interruption.all), each(999ms, 1s, 5399ms, 5400ms))
  first = open_tab("/")
  climb_cleanly(first, 1)
  routes = routes_underway(first)
  press_on(first)
  wait(moment)
  tab = interrupt(first, how)

  if moment >= 1s and (moment < 5400ms or how.leaves_tab) {
    start_over(tab, how.why, "Going up · 4 ledges · Route 1 of 3")
    expect not routes_underway(tab).any(route => routes.has(route))
    expect routes_underway(tab).has(watch(tab))
    return
  }

  expect eyebrow(tab) == "Going up · 4 ledges · Route 2 of 3" and routes_underway(tab) == routes
  if moment >= 1s { expect heading(tab) == "Your turn 0 tapped" }
  if moment < 1s and not how.leaves_tab { expect heading(tab) == "The ibex waited for you" }
}

test "the help is free in the meadow and in her turn, but hiding the ibex's climb isn't" {
  set_time_limit(2m)
  tab = open_tab("/")
  climb_cleanly(tab, 1)
  routes = routes_underway(tab)
  press_on(tab)
  _ = interrupt(tab, :help)
  tab.click("Watch from the start")
  route = watch(tab)
  expect routes.has(route) and eyebrow(tab) == "Going up · 4 ledges · Route 2 of 3"

  _ = interrupt(tab, :help)
  answer(tab, route)
  expect heading(tab) == "A clean climb"

  press_on(tab)
  expect eyebrow(tab) == "Going up · 4 ledges · Route 3 of 3"
  wait(2500ms)
  _ = interrupt(tab, :hiding)
  expect is_standing_at(tab, "ibex", 320, 790)
  start_over(tab, "hidden", "Going up · 4 ledges · Route 1 of 3")
}

test "carrying on in another tab takes the turn from this one" {
  set_time_limit(2m)
  first = open_tab("/")
  press_on(first)
  _ = watch(first)
  second = interrupt(first, :another_tab)
  start_over(second, "another tab", "Going up · 4 ledges · Route 1 of 3")
  answer(second, watch(second))

  expect heading(first) == "Your outing has moved on"
  expect first.attribute(css(".scene"), "inert") is not none
  first.click("Carry on")
  expect eyebrow(first) == "Going up · 4 ledges · Route 2 of 3"
  answer(first, watch(first))
  climb_cleanly(first, 1)
  end_outing(first)

  second.click("Start climbing")
  end_outing(second)
  expect outings_listed(first) == 1 and outings_listed(second) == 1
}

test "if two tabs have the ibex in the meadow, only one of them shows the route" {
  (first, second) = (open_tab("/"), open_tab("/"))
  press_on(first)
  wait(300ms)
  press_on(second)
  route = watch(first)
  expect heading(second) == "Your outing has moved on" and is_standing_at(second, "ibex", 320, 790)

  answer(first, route)
  expect heading(first) == "A clean climb"
}

test "however often the way down starts over, it repeats neither the way up nor the last try" {
  set_time_limit(3m)
  tab = open_tab("/")
  press_on(tab)
  way_up = routes_underway(tab)
  tab.reload()
  fall_three_times(tab)
  tab.click("Turn around")
  tab.click("Start down")

  var last_try = List<List<Ledge>>()
  for reloads in 0..=20 {
    if reloads > 0 {
      tab.reload()
      tab.click("Start down")
      start_over(tab, "reload", "Going down · 4 ledges · Route 1 of 2")
    }

    routes = routes_underway(tab)
    expect routes.has(watch(tab)) and not routes.any(it => way_up.has(it) or last_try.has(it))
    last_try = routes
  }
}

test "a practice route is shown again, however late she interrupts it" {
  tab = open_tab("/")
  tab.click("Practice first")
  wait(2500ms)
  second_ledge = ledge_under(tab, "ibex")
  _ = interrupt(tab, each(Interruption.hiding, :help))
  tab.click("Watch from the start")

  expect watch(tab)[1] == second_ledge and tab.stored(:local, "outing") is none
}
