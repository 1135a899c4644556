// Trials, played from the offer to the card.
import json
import test_tabs { BrowserTab, css, wait }
import ./history { entry_with, open_logbook }
import ./logbook { all_stored, erase_in, misspell, notices, stored_as }
import ./player { answer, heading, press_on, stage, tap_all, watch }
import ./route { Route, route_over }
import ./trial { Slips, times }
import ./trial_card { open_shelves, rulings, score, trial_on, verdicts_listed }

with test_tabs

// Opens the card of an outing with this tidy span going up.
pub fn open_card(span: Int) -> BrowserTab {
  tab = open_logbook([entry_with(1, span, span, span)])
  tab.click(css("tbody button"))
  tab
}

pub fn start_trial(span: Int) -> BrowserTab {
  tab = open_card(span)
  tab.click("Put crossings on trial")
  tab
}

// Watches the route that's being shown, and skips so many ledges of it.
pub fn climb_route(tab: BrowserTab, slips: Slips) -> Route {
  route = route_over(watch(tab))
  is_tidy = route.crossings() == 0 and route.long_leaps() == 0
  answer(tab, route.ledges[if is_tidy { slips.0 } else { slips.1 }..])
  route
}

// Plays from the first route of a pair to the review that finishes the last, and gives the routes.
pub fn play_pairs(tab: BrowserTab, pairs: [Slips]) -> List<Route> {
  var routes = List<Route>()
  for at, slips in pairs {
    if at > 0 { tab.click("Next pair") }
    routes.push(climb_route(tab, slips))
    tab.click("Next route")
    routes.push(climb_route(tab, slips))
  }

  routes
}

pub fn end_trial(tab: BrowserTab) {
  tab.click("End trial")
  tab.click("End it")
}

pub fn verdict(tab: BrowserTab) -> Text { tab.texts(css(".headline h2")).join("") }

fn standing(tab: BrowserTab) -> List<Text> { tab.texts(css(".standing")) }

// The length of each pair, which both of its routes must have.
pub fn lengths_of(routes: [Route]) -> List<Int> {
  expect routes.chunks(2).all(pair => pair[0].size() == pair[1].size())
  routes.chunks(2).map(pair => Int(pair[0].size()))
}

test "a climber who only falls from tangled routes convicts crossings in seven pairs" {
  set_time_limit(3m)
  tab = start_trial(6)
  expect stage(tab) == "Pair 1 · 6 ledges · Route 1 of 2"
  var routes = play_pairs(tab, times(3, (0, 1)))
  expect stage(tab) == "Pair 3 · 6 ledges · Route 2 of 2"
  expect standing(tab) == ["Tangled has gone worse 3 times and better 0."]

  tab.click("Next pair")
  routes += play_pairs(tab, times(4, (0, 1)))
  expect standing(tab) == ["Tangled has gone worse 7 times and better 0."]
  expect lengths_of(routes) == [6].repeat(7) and not tab.is_visible("End trial")

  tab.click("See your trial card")
  expect verdict(tab) == "Crossings do make you fall"
  expect score(tab) == "Worse 7, Better 0, Level 0, Tidy mistakes 0, Tangled mistakes 7"
  tab.click("Copy as text")
  expect (tab.copied() else "").lines()[..2] == [
    "Follow the Ibex, a trial of crossings: Crossings do make you fall.",
    "Tangled against tidy: worse 7, better 0, level 0",
  ]
}

test "from no span at all, the pairs follow her level until tangled has gone better four times" {
  set_time_limit(3m)
  tab = start_trial(3)
  routes = play_pairs(tab, [(1, 1), (0, 0), (0, 0), (1, 2), (2, 1), (1, 0), (3, 1), (1, 0)])
  expect lengths_of(routes) == [5, 5, 6, 7, 6, 5, 5, 5]
  expect standing(tab) == ["Tangled has gone worse 1 time and better 4."]

  tab.click("See your trial card")
  expect verdict(tab) == "No case against crossings"
  expect score(tab) == "Worse 1, Better 4, Level 3, Tidy mistakes 9, Tangled mistakes 5"
}

test "a trial can be won at its twentieth pair" {
  set_time_limit(5m)
  tab = start_trial(6)
  routes = play_pairs(tab, times(3, (1, 0)) + times(7, (1, 1)) + times(10, (0, 1)))
  tab.click("See your trial card")

  expect lengths_of(routes) == [6].repeat(4) + [5].repeat(16)
  expect verdict(tab) == "Crossings do make you fall" and tab.count(css(".round")) == 20
  expect score(tab).starts_with("Worse 10, Better 3, Level 7")
}

test "only the review that finishes a pair has the counts" {
  set_time_limit(2m)
  tab = open_card(5)
  tab.click("Put long leaps on trial")
  _ = play_pairs(tab, [(1, 0)])
  expect standing(tab) == ["Leaping has gone worse 0 times and better 1."]

  tab.click("Next pair")
  _ = climb_route(tab, (0, 0))
  expect heading(tab) == "A clean climb" and standing(tab).is_empty()
}

test "ending a trial asks first, and before a whole pair leaves no card" {
  set_time_limit(2m)
  tab = start_trial(6)
  _ = climb_route(tab, (0, 1))
  tab.click("End trial")
  expect tab.has_text(css("dialog"), "End this trial?")
  expect tab.has_text(css("dialog"), "You haven't finished a pair")
  tab.click("Keep climbing")
  end_trial(tab)

  expect tab.is_visible("Start climbing") and not tab.is_visible("End trial")
  tab.click("Logbook")
  expect tab.count(css("#trials")) == 0 and tab.stored(:local, "logbook.trials") is none
}

test "on a small phone, a trial's guide covers no ledge" {
  tab = start_trial(10)
  tab.resize(320, 568)
  tap_all(tab, watch(tab))

  guide = tab.bounding_box(css(".guide"))
  expect not tab.bounding_boxes(css(".ledge .reach")).any(box => box.overlaps(guide))
}

test "from the logbook, a trial starts at the latest outing's span" {
  set_time_limit(5m)
  tab = open_logbook([entry_with(1, 5, 5, 5), entry_with(2, 8, 6, 7)])
  tab.click("Put long leaps on trial")
  routes = play_pairs(tab, times(14, (0, 0)))
  tab.click("See your trial card")

  expect lengths_of(routes) == [8, 9] + [10].repeat(12)
  expect verdict(tab) == "No case against long leaps"
  expect tab.has_text(css(".headline"), "A slight weakness can be missed.")
  expect score(tab).starts_with("Worse 0, Better 0, Level 14")
  expect Set.of(routes.map(route => route.ledges)).size == 28
  expect routes.all(route => route.crossings() == 0)
  expect routes.chunks(2).all(pair => pair.count(route => route.long_leaps() > 0) == 1)
}

test "an older card starts a trial at its own span, and an empty logbook offers none" {
  tab = open_logbook([entry_with(1, 7, 5, 5), entry_with(2, 9, 9, 9)])
  tab.click(css("tbody tr:last-child button"))
  tab.click("Put crossings on trial")
  expect stage(tab) == "Pair 1 · 7 ledges · Route 1 of 2"

  expect open_logbook([]).count(css(".offer")) == 0
}

// All that the logbook says of her outings.
fn said_of_outings(tab: BrowserTab) -> List<Text> {
  tab.texts(css(".headline, .suspect > :not(.ruling), section:not(#trials) :is(h3, tr)"))
}

test "trials change nothing that's said of her last ten outings" {
  set_time_limit(5m)
  tab = open_logbook(List.filled_by(10, day => entry_with(day + 1, 6, 4 + day % 3, 6)))
  (said, stored) = (said_of_outings(tab), tab.stored(:local, "logbook"))
  tab.click("Put crossings on trial")
  _ = play_pairs(tab, times(7, (0, 1)))
  tab.click("See your trial card")
  tab.click("Logbook")
  tab.click("Put crossings on trial")
  _ = play_pairs(tab, [(0, 1)])
  end_trial(tab)
  tab.click("Logbook")

  expect said_of_outings(tab) == said and tab.is_visible("Over your last 10 outings")
  expect verdicts_listed(tab) == ["No verdict", "Crossings do make you fall"]
  expect rulings(tab)[1].starts_with("Crossings do make you fall On trial, ")

  tab.click("Put crossings on trial")
  _ = play_pairs(tab, [(1, 1), (0, 0), (0, 0), (1, 2), (2, 1), (1, 0), (3, 1), (1, 0)])
  tab.reload()
  tab.click("Logbook")
  expect rulings(tab)[1].starts_with("No case against crossings") and rulings(tab)[2] == ""
  expect said_of_outings(tab) == said and tab.stored(:local, "logbook") == stored
}

test "Erase takes the outings and the trials, damaged or not, and leaves an unfinished trial" {
  set_time_limit(2m)
  outing = json.encode(entry_with(1, 6, 6, 6))
  older = json.encode(trial_on(2, :crossings, times(7, (0, 1))))
  newer = misspell(json.encode(trial_on(3, :leaps, times(4, (1, 0)))), "order", "ordex")
  tab = open_shelves(stored_as([outing]), stored_as([older, newer]))
  expect verdicts_listed(tab) == ["Crossings do make you fall"]
  expect tab.is_visible("Over your last outing") and notices(tab) == ["1 trial couldn't be read."]

  tab.click("Put crossings on trial")
  _ = play_pairs(tab, [(0, 1)])
  tab.reload()
  tab.click("Logbook")
  expect all_stored(tab).contains("1970")
  erase_in(tab)
  expect not all_stored(tab).contains("1970") and notices(tab).is_empty()

  tab.click("Back to the cliff")
  expect tab.is_visible("Your trial of crossings is unfinished, at pair 2.")
  tab.click("Carry on")
  expect stage(tab) == "Pair 2 · 6 ledges · Route 1 of 2"
}

test "logging a trial keeps a damaged one, or text that couldn't be split" {
  set_time_limit(2m)
  whole = json.encode(trial_on(2, :leaps, times(4, (1, 0))))
  (damaged, notice) = each(
    (misspell(whole, "order", "ordex"), "1 trial couldn't be read."),
    (whole.first_bytes(300), "Some older trials in the logbook couldn't be read."),
  )
  tab = open_shelves(stored_as([json.encode(entry_with(1, 6, 6, 6))]), stored_as([damaged]))
  tab.click("Put crossings on trial")
  _ = play_pairs(tab, [(0, 1)])
  end_trial(tab)
  tab.reload()
  tab.click("Logbook")
  expect verdicts_listed(tab) == ["No verdict"] and notices(tab) == [notice]
  expect all_stored(tab).contains(damaged)

  erase_in(tab)
  expect notices(tab).is_empty() and not all_stored(tab).contains("ledges")
}
