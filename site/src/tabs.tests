// One outing, played from several tabs.
import json
import random
import test_tabs { BrowserTab, css, open_tab }
import ./cliff { Ledge }
import ./climb { Climb }
import ./helpers/interruptions { unheard }
import ./helpers/player {
  answer, climb_cleanly, end_outing, erase_in, fall_three_times, go_to_route, press_on, watch,
}
import ./helpers/reader { eyebrow, heading, outings_listed }
import ./helpers/samples { entry_with, route_over }
import ./helpers/saves { climbs_in, logged_rounds, stored_as }

with test_tabs

test "an outing outlasts its tab" {
  set_time_limit(2m)
  first = open_tab("/")
  climb_cleanly(first, 9)
  first.close()

  second = open_tab("/")
  second.click("Carry on")
  expect eyebrow(second) == "Going up · 7 ledges · Route 1 of 3"
  end_outing(second)
  expect outings_listed(second) == 1
  expect second.texts(css("tbody tr > :not(:first-child)")) == ["6", "6", "6", "–", "–"]
}

// What the logbook should come to hold, going only by what she has seen and done.
data Diary { finished: List<Climb> = [], round: List<Climb> = [], owes_answer: Bool = false }

// Gets to her turn, and gives the route that she watched.
fn take_turn(tab: BrowserTab, diary: Diary) -> Climb {
  go_to_route(tab)
  is_down = eyebrow(tab).starts_with("Going down")
  expect eyebrow(tab).ends_with("Route {diary.round.size + 1} of {if is_down { 2 } else { 3 }}")
  Climb { route: route_over(watch(tab)), direction: if is_down { :down } else { :up } }
}

test "however she moves among tabs, each finished round is logged once, as she played it" {
  set_time_limit(5m)
  var rng = random.new(each(0..4))
  var tabs = [open_tab("/"), open_tab("/")], diary = Diary {}

  // The route that each tab is waiting for her to answer.
  var turns: List<Climb?> = [none, none]
  for _ in 0..40 {
    at = if rng.below(6) == 0 {
      rng.below(2)
    } else {
      turns.find_where(it => it is not none) else 0
    }

    tab = copy tabs[at]
    match (rng.below(14), turns[at].take()) {
      (0, _) => tab.reload()
      (1, _) => {
        tab.close()
        tabs[at] = open_tab("/")
      }
      (2, _) if tab.is_visible("End outing") => {
        end_outing(tab)
        diary = Diary { finished: diary.finished }
        turns = [none, none]
      }
      (_, some(shown)) => {
        climb = Climb { ..shown, taps: shown.wanted()[min(rng.below(4), 1)..].list() }
        answer(tab, climb.taps)
        expect heading(tab) == (if climb.is_clean() { "A clean climb" } else { "1 mistake" })
        diary.round.push(climb)
        diary.owes_answer = false
        if diary.round.size == (if climb.direction == :up { 3 } else { 2 }) {
          diary = Diary { finished: diary.finished + diary.round }
        }

        turns = [none, none]
      }
      else => {
        // She has had her look at any route that she hasn't answered, so its round is gone.
        if diary.owes_answer { diary.round = [] }
        diary.owes_answer = true
        turns = [none, none]
        turns[at] = take_turn(tab, diary)
      }
    }

    for i in 0..2 {
      expect heading(tabs[i]).starts_with("Your turn") == (turns[i] is not none)
    }
  }

  if tabs[0].is_visible("End outing") { end_outing(tabs[0]) }
  expect not diary.finished.is_empty() and climbs_in(logged_rounds(tabs[1])) == diary.finished
}

// Carries on in this tab as far as her turn, and gives the route.
fn take_over(tab: BrowserTab) -> List<Ledge> {
  go_to_route(tab)
  watch(tab)
}

test "an answer isn't scored after another tab has moved on, even if this one hadn't heard" {
  set_time_limit(2m)
  tab = open_tab("/")
  route = take_over(tab)
  (ends, climbs, told, due) = each(
    (false, true, "Your outing has moved on", "Route 2 of 3"),
    (true, false, "Your outing has ended", "Route 1 of 3"),
    (true, true, "Your outing has moved on", "Route 2 of 3"),
  )

  unheard(tab, other => {
    if ends { end_outing(other) }
    if climbs { answer(other, take_over(other)) }
  })

  saved = tab.stored(:local, "outing")
  answer(tab, route)
  expect heading(tab) == told and tab.has_text(css(".guide"), "an answer here isn't scored")
  expect tab.stored(:local, "outing") == saved

  tab.click(if climbs { "Carry on" } else { "Start climbing" })
  expect eyebrow(tab) == "Going up · 4 ledges · {due}"
}

test "a route that another tab has shown isn't shown again, even if this one hadn't heard" {
  tab = open_tab("/")
  press_on(tab)
  tab.hide()
  unheard(tab, other => _ = take_over(other))
  tab.show()
  tab.click("Watch from the start")

  expect watch(tab).is_empty() and heading(tab) == "Your outing has moved on"
}

test "an outing that two tabs both end is logged once, and the next one isn't ended with it" {
  set_time_limit(2m)
  (first, second) = (open_tab("/"), open_tab("/"))
  fall_three_times(first)
  first.click("End outing")
  end_outing(second)
  starts_another = each(false, true)
  if starts_another { second.click("Climb again") }
  first.click("End it")

  expect first.is_visible("End outing") == starts_another and outings_listed(first) == 1
}

test "ending an outing keeps a round that another tab finished while she was deciding" {
  set_time_limit(2m)
  (first, second) = (open_tab("/"), open_tab("/"))
  climb_cleanly(first, 2)
  first.click("End outing")
  climb_cleanly(second, 1)
  first.click("End it")

  expect first.texts(css(".spans dd")) == ["4", "4", "4", "–", "–"]
  expect second.is_visible("Start climbing") and outings_listed(first) == 1
}

test "a tab that's waiting offers whatever is due" {
  set_time_limit(2m)
  (playing, waiting) = (open_tab("/"), open_tab("/"))
  fall_three_times(playing)
  expect heading(waiting) == "Now for the way down"

  end_outing(playing)
  expect waiting.is_visible("Start climbing")
}

test "if its end can't be saved, an outing is still there to end after a reload" {
  set_time_limit(2m)
  tab = open_tab("/")
  fall_three_times(tab)
  tab.set_storage_full(true)
  end_outing(tab)
  expect outings_listed(tab) == 1 and climbs_in(logged_rounds(tab)).is_empty()

  tab.set_storage_full(false)
  tab.reload()
  end_outing(tab)
  expect outings_listed(tab) == 1 and climbs_in(logged_rounds(tab)).size == 3
}

test "an outing that the logbook had no room for is logged later, once, unless she erases it" {
  entry = json.encode(entry_with(1, 4, 4, 4))
  tab = open_tab("/")
  tab.store(:local, "outing", "\{\"unlogged\":[{entry}]}")
  if each(false, true) { tab.store(:local, "logbook", stored_as([entry])) }
  tab.set_storage_full(true)
  tab.reload()
  expect outings_listed(tab) == 1

  tab.set_storage_full(false)
  erases = each(false, true)
  if erases { erase_in(tab) }

  for _ in 0..2 {
    tab.reload()
    expect outings_listed(tab) == (if erases { 0 } else { 1 })
  }

  expect not (tab.stored(:local, "outing") else "").contains("ledges")
}

test "Erase leaves an unfinished outing alone" {
  set_time_limit(2m)
  tab = open_tab("/")
  fall_three_times(tab)
  end_outing(tab)
  tab.click("Climb again")
  answer(tab, watch(tab))
  tab.reload()
  expect outings_listed(tab) == 1
  erase_in(tab)

  tab.reload()
  tab.click("Carry on")
  expect eyebrow(tab) == "Going up · 4 ledges · Route 2 of 3"
}
