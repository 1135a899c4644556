// One trial, played from several tabs and through interruptions.
import json
import random
import test_tabs { css, open_tab, wait }
import ./climb { Climb }
import ./helpers/interruptions { Interruption, interrupt, unheard }
import ./helpers/player { answer, erase_in, go_to_route, press_on, watch }
import ./helpers/reader { eyebrow, heading, headline_shown, trials_listed }
import ./helpers/samples { route_over, times, trial_on }
import ./helpers/saves {
  all_stored, climbs_in, logged_pairs, outing_before_trials, routes_underway, stored_as,
}
import ./helpers/trial_player { climb_route, end_trial, open_card, play_pairs, start_trial }

with test_tabs

test "a reload starts the pair over, a closed tab loses nothing, and ending early is no verdict" {
  set_time_limit(3m)
  first = start_trial(6)
  var seen = play_pairs(first, times(6, (0, 1))).map(route => copy route.ledges)
  first.click("Next pair")
  seen.push(climb_route(first, (0, 1)).ledges)
  first.click("Next route")
  seen.push(watch(first))

  first.reload()
  first.click("Carry on")
  expect heading(first) == "The pair starts over"
  wait(1s)
  first.click("Watch a new route")
  expect eyebrow(first) == "Pair 7 · 6 ledges · Route 1 of 2"
  expect not seen.has(climb_route(first, (0, 1)).ledges)
  first.close()

  second = open_tab("/")
  second.click("Carry on")
  expect eyebrow(second) == "Pair 7 · 6 ledges · Route 2 of 2" and not seen.has(watch(second))
  end_trial(second)
  expect headline_shown(second) == "No verdict" and second.count(css(".round")) == 6
  expect trials_listed(second) == ["No verdict"]
}

// With six ledges, the ibex leaves the meadow after a second, and her turn comes at 7.4 seconds.
test "an interruption costs the pair just when it would give her a second look" {
  set_time_limit(5m)
  (how, moment) = (each(Interruption.all), each(999ms, 1s, 7400ms))
  first = start_trial(6)
  _ = climb_route(first, (0, 0))
  routes = routes_underway(first)
  press_on(first)
  wait(moment)
  tab = interrupt(first, how, end_button: "End trial")

  if moment == 1s or (moment > 1s and how.leaves_tab) {
    expect heading(tab) == "The pair starts over" and tab.has_text(css(".guide"), how.why)
    wait(1s)
    press_on(tab)
    expect eyebrow(tab) == "Pair 1 · 6 ledges · Route 1 of 2"
    expect not routes_underway(tab).any(route => routes.has(route))
  } else {
    expect eyebrow(tab) == "Pair 1 · 6 ledges · Route 2 of 2" and routes_underway(tab) == routes
  }
}

test "another tab's card and logbook start nothing, and lead back to the trial" {
  set_time_limit(2m)
  (playing, other) = (open_card(6), open_card(6))
  playing.click("Put crossings on trial")
  _ = play_pairs(playing, [(0, 1)])
  is_on_card = each(true, false)
  if not is_on_card { other.click("Logbook") }
  expect other.texts(css(".offer button, footer button")) == [
    "Carry on with your trial",
    "Back to the cliff",
    if is_on_card { "Copy as text" } else { "Erase logbook" },
  ]

  other.click("Carry on with your trial")
  expect eyebrow(other) == "Pair 2 · 6 ledges · Route 1 of 2"
}

test "a tab that hadn't heard of a trial can't start another, or an outing" {
  set_time_limit(2m)
  tab = open_card(6)
  unheard(tab, other => {
    other.click("Logbook")
    other.click("Put crossings on trial")
    _ = play_pairs(other, [(0, 1)])
  })

  saved = tab.stored(:local, "outing")
  button = each("Put crossings on trial", "Put long leaps on trial", "Climb again")
  tab.click(button)
  if button != "Climb again" {
    wait(1s)
    tab.click("Carry on with your trial")
  }

  expect eyebrow(tab) == "Pair 2 · 6 ledges · Route 1 of 2"
    and tab.stored(:local, "outing") == saved
}

test "an outing from before there were trials keeps one from starting, and carries on" {
  tab = open_card(6)
  is_heard = each(true, false)
  tab.store(:local, "outing", outing_before_trials, is_heard: is_heard)
  if not is_heard { tab.click("Put crossings on trial") }
  expect tab.texts(css(".offer button")) == ["Carry on with your outing"]

  wait(1s)
  tab.click("Carry on with your outing")
  expect eyebrow(tab) == "Going up · 5 ledges · Route 2 of 3" and watch(tab) == [1, 9, 0, 4, 13]
}

test "an answer isn't scored after another tab has moved the trial on or ended it" {
  set_time_limit(2m)
  tab = start_trial(6)
  route = watch(tab)
  (ends, climbs, told, due) = each(
    (false, true, "Your trial has moved on", "Pair 1 · 6 ledges · Route 2 of 2"),
    (true, false, "Your trial has ended", "Going up · 4 ledges · Route 1 of 3"),
    (true, true, "Your trial has ended", "Going up · 4 ledges · Route 2 of 3"),
  )

  unheard(tab, other => {
    if ends { end_trial(other) }
    if climbs {
      go_to_route(other)
      answer(other, watch(other))
    }
  })

  saved = tab.stored(:local, "outing")
  answer(tab, route)
  expect heading(tab) == told and tab.stored(:local, "outing") == saved

  tab.click(if climbs { "Carry on" } else { "Start climbing" })
  expect eyebrow(tab) == due
}

test "a review keeps its counts while another tab goes on, and a late yes undoes no verdict" {
  set_time_limit(2m)
  first = start_trial(6)
  _ = play_pairs(first, times(3, (1, 0)))
  first.click("End trial")
  second = open_tab("/")
  second.click("Carry on")
  _ = play_pairs(second, [(1, 0)])
  expect first.texts(css(".standing")) == ["Tangled has gone worse 0 times and better 3."]

  first.click("End it")
  expect heading(first) == "Your trial has ended"
  expect trials_listed(first) == ["No case against crossings"]
}

test "however she moves among tabs, each finished pair is logged once, as she played it" {
  set_time_limit(5m)
  var rng = random.new(each(0..2))
  var tabs = [start_trial(5), open_tab("/")], finished = List<Climb>(), pair = List<Climb>()

  // Otherwise the first tab would show its route while she's in the second.
  tabs[0].reload()

  // She falls from every route, so that the trial outlasts the test.
  for _ in 0..16 {
    at = rng.below(2)
    tab = copy tabs[at]
    go_to_route(tab)
    expect eyebrow(tab) == "Pair {finished.size / 2 + 1} · 5 ledges · Route {pair.size + 1} of 2"
    route = route_over(watch(tab))
    match rng.below(8) {
      0 => tab.reload()
      1 => {
        tab.close()
        tabs[at] = open_tab("/")
      }
      else => {
        answer(tab, route.ledges[1..])
        pair.push(Climb { route, direction: :up, taps: route.ledges[1..].list() })
        if pair.size < 2 { continue }
        finished += pair
      }
    }

    pair = []
  }

  end_trial(tabs[0])
  expect not finished.is_empty() and climbs_in(logged_pairs(tabs[1])) == finished
}

test "with storage full she can play a trial, and a reload goes back to what was saved" {
  set_time_limit(2m)
  tab = start_trial(6)
  _ = play_pairs(tab, [(0, 1)])
  tab.set_storage_full(true)
  tab.click("Next pair")
  _ = play_pairs(tab, [(0, 1)])
  end_trial(tab)
  expect tab.count(css(".round")) == 2 and trials_listed(tab) == ["No verdict"]

  tab.set_storage_full(false)
  tab.reload()
  end_trial(tab)
  expect trials_listed(tab) == ["No verdict"] and climbs_in(logged_pairs(tab)).size == 2
}

test "a trial that the logbook had no room for is logged later, once, unless she erases it" {
  entry = json.encode(trial_on(2, :leaps, [(0, 1)]))
  tab = open_tab("/")
  tab.store(:local, "outing", "\{\"unlogged_trials\":[{entry}]}")
  if each(false, true) { tab.store(:local, "logbook.trials", stored_as([entry])) }

  tab.set_storage_full(true)
  tab.reload()
  expect trials_listed(tab).size == 1

  tab.set_storage_full(false)
  erases = each(false, true)
  if erases { erase_in(tab) }
  for _ in 0..2 {
    tab.reload()
    expect trials_listed(tab).size == (if erases { 0 } else { 1 })
  }

  expect not (tab.stored(:local, "outing") else "").contains("ledges")
  expect all_stored(tab).contains("ledges") == not erases
}
