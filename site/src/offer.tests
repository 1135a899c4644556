// Which outing a trial follows up.
import test_tabs { css }
import ./helpers/reader { eyebrow, headline_shown, score }
import ./helpers/samples { entry_with, times }
import ./helpers/saves { open_logbook, stored_as, stored_list }
import ./helpers/trial_player { lengths_of, play_pairs }

with test_tabs

test "from the logbook, a trial starts at the latest outing's span" {
  set_time_limit(5m)
  tab = open_logbook(stored_list([entry_with(1, 5, 5, 5), entry_with(2, 8, 6, 7)]))
  tab.click("Put long leaps on trial")
  routes = play_pairs(tab, times(14, (0, 0)))
  tab.click("See your trial card")

  expect lengths_of(routes) == [8, 9] + [10].repeat(12)
  expect headline_shown(tab) == "No case against long leaps"
  expect tab.has_text(css(".headline"), "A slight weakness can be missed.")
  expect score(tab).starts_with("Worse 0, Better 0, Level 14")
  expect Set.of(routes.map(route => route.ledges)).size == 28
  expect routes.all(route => route.crossings() == 0)
  expect routes.chunks(2).all(pair => pair.count(route => route.long_leaps() > 0) == 1)
}

test "an older card starts a trial at its own span, and an empty logbook offers none" {
  tab = open_logbook(stored_list([entry_with(1, 7, 5, 5), entry_with(2, 9, 9, 9)]))
  tab.click(css("tbody tr:last-child button"))
  tab.click("Put crossings on trial")
  expect eyebrow(tab) == "Pair 1 · 7 ledges · Route 1 of 2"

  expect open_logbook(stored_as([])).count(css(".offer")) == 0
}
