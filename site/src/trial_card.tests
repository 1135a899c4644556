// Trials in the logbook, and their cards.
import json
import test_tabs { BrowserTab, css }
import ./logbook { TrialEntry }
import ./shape { Shape }
import ./helpers/player { erase_in }
import ./helpers/reader { headline_shown, notices, points, rulings, score, verdicts_listed }
import ./helpers/samples { entry_with, times, trial_on }
import ./helpers/saves { all_stored, misspell, open_logbook, stored_as, stored_list }

with test_tabs

fn one_outing() -> Text { stored_list([entry_with(1, 6, 6, 6)]) }

fn open_trials(trials: [TrialEntry], outings: Str = one_outing()) -> BrowserTab {
  open_logbook(outings, stored_list(trials))
}

test "a trial's card has its verdict, its counts, and every pair in order" {
  pairs = [(1, 1), (0, 0), (0, 0), (1, 2), (2, 1), (1, 0), (3, 1), (1, 0)]
  entry = trial_on(2, :crossings, pairs, span: 3)
  tab = open_trials([entry])
  tab.click(css("#trials tbody button"))

  expect tab.texts(css(".paper > .eyebrow")) == ["Trial of crossings · Jan 2, 1970"]
  expect headline_shown(tab) == "No case against crossings"
  expect tab.has_text(css(".headline"), "A slight weakness can be missed.")
  expect score(tab) == "Worse 1, Better 4, Level 3, Tidy mistakes 9, Tangled mistakes 5"
  for at, length in [5, 5, 6, 7, 6, 5, 5, 5] {
    place = ".round:nth-child({at + 1})"
    expect tab.texts(css("{place} h4")) == ["Pair {at + 1} {length} ledges"]
    expect tab.texts(css("{place} figcaption")) == [pairs[at].0, pairs[at].1].map(it => if it == 0 {
      "Clean"
    } else {
      it.with_noun("mistake")
    })

    routes = entry.trial.pairs[at].routes
    for (kind, route) in [("tidy", routes.tidy), ("tangled", routes.tangled)] {
      expect tab.attribute(css("{place} .kind-{kind} polyline"), "points") == points(route.ledges)
    }
  }

  tab.click("Copy as text")
  expect tab.copied() == """
    Follow the Ibex, a trial of crossings: No case against crossings. A slight weakness can be missed.
    Tangled against tidy: worse 1, better 4, level 3
    Mistakes: tidy 9, tangled 5
    Steady pace
    """
}

test "each verdict has its own words, and only no case has the warning, copied or not" {
  (suspect, pairs, words) = each(
    (Shape.crossings, times(7, (0, 1)), "Crossings do make you fall"),
    (Shape.leaps, times(7, (0, 1)), "Long leaps do make you fall"),
    (Shape.leaps, times(4, (1, 0)), "No case against long leaps"),
    (Shape.leaps, times(6, (0, 1)), "No verdict"),
  )
  tab = open_trials([trial_on(2, suspect, pairs)])
  expect verdicts_listed(tab) == [words]
  tab.click(css("#trials tbody button"))
  tab.click("Copy as text")

  copied = tab.copied() else ""
  expect headline_shown(tab) == words and copied.contains(words)
  expect tab.has_text(css(".headline"), "weakness") == words.starts_with("No case")
  expect copied.contains("weakness") == words.starts_with("No case")
}

test "a copy of a conviction has the verdict, the counts and the pace" {
  tab = open_trials([trial_on(2, :leaps, times(7, (0, 1)))])
  tab.click(css("#trials tbody button"))
  tab.click("Copy as text")

  expect tab.is_visible("Your card is ready to paste.")
  expect tab.copied() == """
    Follow the Ibex, a trial of long leaps: Long leaps do make you fall.
    Leaping against tidy: worse 7, better 0, level 0
    Mistakes: tidy 0, leaping 7
    Steady pace
    """
}

test "a card of twenty pairs, and the logbook, fit a phone" {
  pairs = times(3, (1, 0)) + times(7, (1, 1)) + times(10, (0, 1))
  tab = open_trials([trial_on(2, :crossings, pairs)])
  tab.resize(each(320, 360), 740)
  expect not tab.overflows_horizontally(css(".desk"))
  tab.click(css("#trials tbody button"))

  expect tab.count(css(".round")) == 20 and score(tab).starts_with("Worse 10, Better 3, Level 7")
  expect not ["html", ".desk", ".paper"].any(it => tab.overflows_horizontally(css(it)))
}

test "trials are listed newest first, and each suspect has its latest verdict beside it" {
  tab = open_trials([
    trial_on(2, :crossings, times(7, (0, 1))),
    trial_on(3, :leaps, times(7, (0, 1))),
    trial_on(4, :crossings, times(4, (1, 0))),
    trial_on(5, :crossings, times(1, (0, 1))),
  ])

  expect tab.texts(css("#trials tbody button")).map(it => it.first_bytes(5))
    == ["Jan 5", "Jan 4", "Jan 3", "Jan 2"]
  expect tab.texts(css("#trials tbody tr > :nth-child(2)"))
    == ["Crossings", "Crossings", "Long leaps", "Crossings"]
  expect verdicts_listed(tab)[..2] == ["No verdict", "No case against crossings"]
  expect rulings(tab) == [
    "",
    "No case against crossings On trial, Jan 4, 1970",
    "Long leaps do make you fall On trial, Jan 3, 1970",
  ]

  tab.click(css("#trials tbody tr:nth-child(3) button"))
  expect tab.texts(css(".paper > .eyebrow")) == ["Trial of long leaps · Jan 3, 1970"]
}

test "trials sort by their verdicts, and each row still opens its own" {
  tab = open_trials([
    trial_on(2, :leaps, times(4, (1, 0))),
    trial_on(3, :crossings, times(7, (0, 1))),
    trial_on(4, :crossings, times(1, (0, 1))),
  ])
  tab.click(css("th button", text: "Verdict"))
  expect tab.texts(css("#trials tbody button")).map(it => it.first_bytes(5))
    == ["Jan 3", "Jan 2", "Jan 4"]

  tab.click(css("#trials tbody tr:nth-child(2) button"))
  expect tab.texts(css(".paper > .eyebrow")) == ["Trial of long leaps · Jan 2, 1970"]
}

test "a logbook with trials and no outing lists them, says nothing of outings, and can be erased" {
  tab = open_trials([trial_on(2, :leaps, times(7, (0, 1)))], outings: stored_as([]))
  expect verdicts_listed(tab) == ["Long leaps do make you fall"]
  expect tab.texts(css(".suspect h4")) == ["Long leaps"] and rulings(tab)[0].contains("Jan 2, 1970")
  expect tab.count(css(".headline, .badge")) == 0

  erase_in(tab)
  expect verdicts_listed(tab).is_empty() and not all_stored(tab).contains("ledges")
}

fn two_trials() -> List<Text> {
  [trial_on(2, :crossings, times(4, (1, 0))), trial_on(3, :crossings, times(1, (0, 1)))].map(
    it => json.encode(it)
  )
}

test "whatever the damage to one trial, it's counted, and hides nothing else" {
  set_time_limit(3m)
  [older, newer] = two_trials() else panic("there are two")
  names = ["ended", "trial", "suspect", "pairs", "routes", "order", "answers", "crossings"]
  damaged = each(
    names.map(name => misspell(newer, "\"{name}\"", "\"{name}x\"")).list()
      + [
        misspell(newer, `"crossings"`, `"leaps"`),
        misspell(newer, `"up"`, `"down"`),
        `{"ended":"1970-01-01T00:00:00Z","trial":{"suspect":"leaps","pairs":[]}}`,
      ].list()
  )
  tab = open_logbook(one_outing(), stored_as([older, damaged]))

  expect verdicts_listed(tab) == ["No case against crossings"]
  expect tab.is_visible("Over your last outing") and notices(tab) == ["1 trial couldn't be read."]

  erase_in(tab)
  expect notices(tab).is_empty() and not all_stored(tab).contains("ledges")
}

test "text that can't be split hides only its own list" {
  (outings, trials) = (one_outing(), stored_as(two_trials()))
  tab = open_logbook(outings, trials.first_bytes(500))
  expect notices(tab) == ["The trials in the logbook couldn't be read."]
  expect tab.is_visible("Over your last outing")
  erase_in(tab)
  expect notices(tab).is_empty() and not all_stored(tab).contains("ledges")

  other = open_logbook(outings.first_bytes(500), trials)
  expect notices(other) == ["The outings in the logbook couldn't be read."]
  expect verdicts_listed(other).size == 2
}
