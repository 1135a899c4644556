// Trials, played from the offer to the card.
import json
import test_tabs { BrowserTab, css }
import ./route { Route }
import ./helpers/player { erase_in, press_on, tap_all, watch }
import ./helpers/reader {
  eyebrow, heading, headline_shown, notices, rulings, score, verdicts_listed,
}
import ./helpers/samples { entry_with, times, trial_on }
import ./helpers/saves { all_stored, misspell, open_logbook, stored_as, stored_list }
import ./helpers/trial_player {
  climb_route, end_trial, lengths_of, open_card, play_pairs, start_trial,
}

with test_tabs

fn standing(tab: BrowserTab) -> List<Text> { tab.texts(css(".standing")) }

test "a climber who only falls from tangled routes convicts crossings in seven pairs" {
  set_time_limit(3m)
  tab = start_trial(6)
  expect eyebrow(tab) == "Pair 1 · 6 ledges · Route 1 of 2"
  var routes = play_pairs(tab, times(3, (0, 1)))
  expect eyebrow(tab) == "Pair 3 · 6 ledges · Route 2 of 2"
  expect standing(tab) == ["Tangled has gone worse 3 times and better 0."]

  tab.click("Next pair")
  routes += play_pairs(tab, times(4, (0, 1)))
  expect standing(tab) == ["Tangled has gone worse 7 times and better 0."]
  expect lengths_of(routes) == [6].repeat(7) and not tab.is_visible("End trial")

  tab.click("See your trial card")
  expect headline_shown(tab) == "Crossings do make you fall"
  expect score(tab) == "Worse 7, Better 0, Level 0, Tidy mistakes 0, Tangled mistakes 7"
  tab.click("Copy as text")
  expect (tab.copied() else "").lines()[..2] == [
    "Follow the Ibex, a trial of crossings: Crossings do make you fall.",
    "Tangled against tidy: worse 7, better 0, level 0",
  ]
}

test "from no span at all, the pairs follow her level until tangled has gone better four times" {
  set_time_limit(3m)
  tab = start_trial(3)
  routes = play_pairs(tab, [(1, 1), (0, 0), (0, 0), (1, 2), (2, 1), (1, 0), (3, 1), (1, 0)])
  expect lengths_of(routes) == [5, 5, 6, 7, 6, 5, 5, 5]
  expect standing(tab) == ["Tangled has gone worse 1 time and better 4."]

  tab.click("See your trial card")
  expect headline_shown(tab) == "No case against crossings"
  expect score(tab) == "Worse 1, Better 4, Level 3, Tidy mistakes 9, Tangled mistakes 5"
}

test "a trial can be won at its twentieth pair" {
  set_time_limit(5m)
  tab = start_trial(6)
  routes = play_pairs(tab, times(3, (1, 0)) + times(7, (1, 1)) + times(10, (0, 1)))
  tab.click("See your trial card")

  expect lengths_of(routes) == [6].repeat(4) + [5].repeat(16)
  expect headline_shown(tab) == "Crossings do make you fall" and tab.count(css(".round")) == 20
  expect score(tab).starts_with("Worse 10, Better 3, Level 7")
}

test "only the review that finishes a pair has the counts" {
  set_time_limit(2m)
  tab = open_card(5)
  tab.click("Put long leaps on trial")
  _ = play_pairs(tab, [(1, 0)])
  expect standing(tab) == ["Leaping has gone worse 0 times and better 1."]

  tab.click("Next pair")
  _ = climb_route(tab, (0, 0))
  expect heading(tab) == "A clean climb" and standing(tab).is_empty()
}

test "ending a trial asks first, and before a whole pair leaves no card" {
  set_time_limit(2m)
  tab = start_trial(6)
  _ = climb_route(tab, (0, 1))
  tab.click("End trial")
  expect tab.has_text(css("dialog"), "End this trial?")
  expect tab.has_text(css("dialog"), "You haven't finished a pair")
  tab.click("Keep climbing")
  end_trial(tab)

  expect tab.is_visible("Start climbing") and not tab.is_visible("End trial")
  tab.click("Logbook")
  expect tab.count(css("#trials")) == 0 and tab.stored(:local, "logbook.trials") is none
}

test "after a whole pair she's told what ending would cost, and can keep climbing" {
  set_time_limit(2m)
  tab = start_trial(6)
  _ = play_pairs(tab, [(0, 1)])
  tab.click("End trial")
  expect tab.is_visible(
    "There will be no verdict. Your card will cover the pairs that you've finished."
  )
  tab.click("Keep climbing")
  press_on(tab)

  expect eyebrow(tab) == "Pair 2 · 6 ledges · Route 1 of 2"
}

test "on a small phone, a trial's guide covers no ledge" {
  tab = start_trial(10)
  tab.resize(320, 568)
  tap_all(tab, watch(tab))

  guide = tab.bounding_box(css(".guide"))
  expect not tab.bounding_boxes(css(".ledge .reach")).any(box => box.overlaps(guide))
}

// All that the logbook says of her outings.
fn said_of_outings(tab: BrowserTab) -> List<Text> {
  tab.texts(css(".headline, .suspect > :not(.ruling), section:not(#trials) :is(h3, tr)"))
}

test "trials change nothing that's said of her last ten outings" {
  set_time_limit(5m)
  tab = open_logbook(stored_list(List.filled_by(10, day => entry_with(day + 1, 6, 4 + day % 3, 6))))
  (said, stored) = (said_of_outings(tab), tab.stored(:local, "logbook"))
  tab.click("Put crossings on trial")
  _ = play_pairs(tab, times(7, (0, 1)))
  tab.click("See your trial card")
  tab.click("Logbook")
  tab.click("Put crossings on trial")
  _ = play_pairs(tab, [(0, 1)])
  end_trial(tab)
  tab.click("Logbook")

  expect said_of_outings(tab) == said and tab.is_visible("Over your last 10 outings")
  expect verdicts_listed(tab) == ["No verdict", "Crossings do make you fall"]
  expect rulings(tab)[1].starts_with("Crossings do make you fall On trial, ")

  tab.click("Put crossings on trial")
  _ = play_pairs(tab, [(1, 1), (0, 0), (0, 0), (1, 2), (2, 1), (1, 0), (3, 1), (1, 0)])
  tab.reload()
  tab.click("Logbook")
  expect rulings(tab)[1].starts_with("No case against crossings") and rulings(tab)[2] == ""
  expect said_of_outings(tab) == said and tab.stored(:local, "logbook") == stored
}

test "Erase takes the outings and the trials, damaged or not, and leaves an unfinished trial" {
  set_time_limit(2m)
  outing = json.encode(entry_with(1, 6, 6, 6))
  older = json.encode(trial_on(2, :crossings, times(7, (0, 1))))
  newer = misspell(json.encode(trial_on(3, :leaps, times(4, (1, 0)))), "order", "ordex")
  tab = open_logbook(stored_as([outing]), stored_as([older, newer]))
  expect verdicts_listed(tab) == ["Crossings do make you fall"]
  expect tab.is_visible("Over your last outing") and notices(tab) == ["1 trial couldn't be read."]

  tab.click("Put crossings on trial")
  _ = play_pairs(tab, [(0, 1)])
  tab.reload()
  tab.click("Logbook")
  expect all_stored(tab).contains("1970")
  erase_in(tab)
  expect not all_stored(tab).contains("1970") and notices(tab).is_empty()

  tab.click("Back to the cliff")
  expect tab.is_visible("Your trial of crossings is unfinished, at pair 2.")
  tab.click("Carry on")
  expect eyebrow(tab) == "Pair 2 · 6 ledges · Route 1 of 2"
}

test "logging a trial keeps a damaged one, or text that couldn't be split" {
  set_time_limit(2m)
  whole = json.encode(trial_on(2, :leaps, times(4, (1, 0))))
  (damaged, notice) = each(
    (misspell(whole, "order", "ordex"), "1 trial couldn't be read."),
    (whole.first_bytes(300), "Some older trials in the logbook couldn't be read."),
  )
  tab = open_logbook(stored_list([entry_with(1, 6, 6, 6)]), stored_as([damaged]))
  tab.click("Put crossings on trial")
  _ = play_pairs(tab, [(0, 1)])
  end_trial(tab)
  tab.reload()
  tab.click("Logbook")
  expect verdicts_listed(tab) == ["No verdict"] and notices(tab) == [notice]
  expect all_stored(tab).contains(damaged)

  erase_in(tab)
  expect notices(tab).is_empty() and not all_stored(tab).contains("ledges")
}
