// What a card says of its pace.
import json
import test_tabs { BrowserTab, css, open_tab, wait }
import ./helpers/player { answer, choose_pace, climb_cleanly, end_outing, press_on, watch_for }
import ./helpers/reader { headline_shown, notices, pace_shown }
import ./helpers/samples { entry_with, route_over }
import ./helpers/saves { open_logbook, stored_as }
import ./helpers/trial_player { end_trial, open_card, start_trial }

with test_tabs

// The logbook's two lists, as the page stored them before there were paces.
const outings_before_paces = `{"entries":[{"ended":"2027-03-01T09:00:22.800252Z","outing":{"rounds":[{"direction":"up","routes":{"tidy":{"ledges":[0,9,6,15]},"tangled":{"ledges":[3,10,6,15]},"leaping":{"ledges":[0,13,1,14]}},"order":["leaping","tidy","tangled"],"answers":[[0,13,1,14],[0,9,6,15],[3,10,6,15]]}],"has_fall_in_dropped_round":false}}]}`
const trials_before_paces = `{"entries":[{"ended":"2027-03-01T09:00:48.600252Z","trial":{"suspect":"crossings","pairs":[{"direction":"up","routes":{"tidy":{"ledges":[2,4,13,9,14]},"tangled":{"ledges":[1,4,10,6,13]},"leaping":{"ledges":[1,15,0,14,13]}},"order":["tangled","tidy"],"answers":[[4,10,6,13],[2,4,13,9,14]],"suspect":"crossings"}]}}]}`

// The card and its copied text both have to say this.
fn expect_pace(tab: BrowserTab, words: Str) {
  tab.click("Copy as text")
  expect tab.texts(css(".paper .pace")) == [words]
    and (tab.copied() else "").lines().last() == words
}

test "an outing that's played to its end at Brisk says so" {
  set_time_limit(2m)
  tab = open_tab("/")
  choose_pace(tab, "Brisk")
  for route in 1..=5 {
    if route == 4 { tab.click("Turn around") }
    wait(1s)
    press_on(tab)
    answer(tab, watch_for(tab, 4200ms)[1..])
  }

  tab.click("See your route card")
  expect_pace(tab, "Brisk pace")
}

test "a card is Mixed only once a whole round has been climbed at another pace" {
  set_time_limit(3m)
  (brisk_routes, span, words) =
    each((0, "4", "Steady pace"), (2, "4", "Steady pace"), (3, "5", "Mixed pace"))
  tab = open_tab("/")
  climb_cleanly(tab, 3)
  choose_pace(tab, "Brisk")
  for _ in 0..brisk_routes {
    press_on(tab)
    route = watch_for(tab, 4900ms)
    expect route.size == 5
    answer(tab, route)
  }

  end_outing(tab)
  expect tab.texts(css("#spans-up dd")) == [span, span, span]
  expect_pace(tab, words)
}

test "a trial at Gentle says so, whatever she chooses later" {
  set_time_limit(4m)
  tab = open_card(6)
  choose_pace(tab, "Gentle")
  tab.click("Put crossings on trial")
  for _ in 0..14 {
    route = route_over(watch_for(tab, 10400ms))
    answer(tab, route.ledges[if route.crossings() > 0 { 1 } else { 0 }..])
    press_on(tab)
  }

  expect headline_shown(tab) == "Crossings do make you fall"
  expect_pace(tab, "Gentle pace")

  choose_pace(tab, "Brisk")
  expect_pace(tab, "Gentle pace")
  tab.reload()
  tab.click("Logbook")
  tab.click(css("#trials tbody button"))
  expect_pace(tab, "Gentle pace")
}

test "a choice in the middle of a pair counts from the next one" {
  set_time_limit(3m)
  tab = start_trial(6)
  answer(tab, watch_for(tab, 7400ms)[1..])
  choose_pace(tab, "Brisk")
  press_on(tab)
  answer(tab, watch_for(tab, 7400ms))
  (brisk_routes, words) = each((0, "Steady pace"), (2, "Mixed pace"))
  for _ in 0..brisk_routes {
    press_on(tab)
    answer(tab, watch_for(tab, 5600ms))
  }

  end_trial(tab)
  expect_pace(tab, words)
}

test "what was logged before there were paces was Steady, and a spoiled choice leaves it alone" {
  set_time_limit(2m)
  tab = open_logbook(outings_before_paces, trials_before_paces)
  choose_pace(tab, "Brisk")
  if each(false, true) {
    tab.store(:local, "pace", "nonsense")
    tab.reload()
    expect pace_shown(tab) == "Pace Steady"
    tab.click("Logbook")
  }

  for list in ["section:not(#trials)", "#trials"] {
    expect tab.count(css("tbody button")) == 2 and notices(tab).is_empty()
    tab.click(css("{list} tbody button"))
    expect_pace(tab, "Steady pace")
    tab.click("Logbook")
  }

  expect tab.stored(:local, "logbook") == outings_before_paces
  expect tab.stored(:local, "logbook.trials") == trials_before_paces
}

test "the logbook says the same of its outings whatever their paces" {
  (first, second) = (json.encode(entry_with(1, 6, 4, 6)), json.encode(entry_with(2, 7, 5, 7)))
  steady = open_logbook(stored_as([first, second]), stored_as([])).texts(css(".paper"))
  brisk = second.replace(`"order"`, `"pace":"brisk","order"`)
  tab = open_logbook(stored_as([first, brisk]), stored_as([]))
  expect tab.texts(css(".paper")) == steady and tab.is_visible("Over your last 2 outings")

  tab.click(css("tbody tr:first-child button"))
  expect_pace(tab, "Brisk pace")
}
