// A tab whose save has failed, and what other tabs do meanwhile.
import json
import random { Rng }
import test_tabs { BrowserTab, css, open_tab, role, wait }
import ./cliff { Ledge }
import ./helpers/interruptions { unheard }
import ./helpers/player {
  answer, choose_pace, climb_cleanly, end_outing, erase_in, go_to_route, watch,
}
import ./helpers/reader {
  eyebrow, heading, outings_listed, pace_shown, trials_listed, verdicts_listed,
}
import ./helpers/samples { entry_with }
import ./helpers/trial_player { end_trial, open_card, play_pairs, start_trial }

with test_tabs

const not_saved = "Your changes couldn't be saved on this device."

// Storage is full for just these steps. She's told, and dismisses the notice.
fn while_full(tab: BrowserTab, steps: fn()) {
  tab.set_storage_full(true)
  steps()
  expect tab.is_visible(not_saved)
  tab.click("Dismiss")
  tab.set_storage_full(false)
}

test "after a failed save, an outing that another tab ends is logged once, and the next is saved" {
  set_time_limit(2m)
  first = open_tab("/")
  climb_cleanly(first, 3)
  while_full(first, () => climb_cleanly(first, 1))
  second = open_tab("/")
  climb_cleanly(second, 3)
  end_outing(second)
  expect not first.is_visible("End outing")

  climb_cleanly(first, 6)
  first.reload()
  expect outings_listed(first) == 1
  expect first.texts(css("tbody tr > :not(:first-child)")) == ["5", "5", "5", "–", "–"]
  first.click("Back to the cliff")
  wait(1s)
  first.click("Carry on")
  expect eyebrow(first) == "Going up · 6 ledges · Route 1 of 3"
}

test "after a failed save, a trial that another tab ends is logged once, and the next outing is saved" {
  set_time_limit(2m)
  first = start_trial(6)
  _ = play_pairs(first, [(0, 1)])
  while_full(first, () => climb_cleanly(first, 1))
  second = open_tab("/")
  end_trial(second)
  expect not first.is_visible("End trial")

  climb_cleanly(first, 1)
  first.reload()
  expect first.is_visible("End outing")
  first.click("Logbook")
  expect verdicts_listed(first) == ["No verdict"]
}

test "an outing whose end wasn't saved is listed once, after another tab has ended it too" {
  set_time_limit(2m)
  (first, second) = (open_tab("/"), open_tab("/"))
  climb_cleanly(first, 3)
  while_full(first, () => {
    end_outing(first)
    expect outings_listed(first) == 1
  })

  end_outing(second)
  second.click("Climb again")
  answer(second, watch(second))
  climb_cleanly(second, 2)
  end_outing(second)
  expect outings_listed(second) == 2 and first.count(css("tbody button")) == 2

  for tab in [first, second] {
    tab.reload()
    expect outings_listed(tab) == 2
  }
}

test "a trial that she began and ended without a save is logged once another tab has played" {
  set_time_limit(2m)
  first = open_card(6)
  while_full(first, () => {
    first.click("Put crossings on trial")
    _ = play_pairs(first, [(0, 1)])
    expect first.is_visible("Your latest climbs couldn't be saved.")
    expect first.is_visible("Tangled has gone worse 1 time and better 0.")
    end_trial(first)
  })

  second = open_tab("/")
  climb_cleanly(second, 1)
  second.reload()
  expect trials_listed(first) == ["No verdict"] and trials_listed(second) == ["No verdict"]

  second.click("Carry on with your outing")
  expect eyebrow(second) == "Going up · 4 ledges · Route 2 of 3"
}

// An outing or a trial, going only by what she has seen and done.
data Played { id: Int, is_trial: Bool, rounds: Int = 0 }
data Books { unfinished: Played? = none, logged: List<Played> = [] }

// What a tab should know once another has saved. It keeps only what ended there, and was never seen
// by any other.
fn follow(own: Books, was_saved: Books, saved: Books) -> Books {
  private =
    own.logged.filter(it => not was_saved.logged.has(it) and it.id != was_saved.unfinished?.id)
  Books { ..saved, logged: saved.logged + private }
}

// She finishes a round or a pair, or ends what's unfinished.
fn play_on(tab: BrowserTab, edit books: Books, edit rng: Rng) {
  if copy books.unfinished is some(played) and rng.below(3) < played.rounds {
    if played.is_trial { end_trial(tab) } else { end_outing(tab) }
    books = Books { logged: books.logged + [played] }
    return
  }

  if books.unfinished is none {
    is_trial = tab.is_visible("Put crossings on trial") and rng.below(2) == 0
    if is_trial { tab.click("Put crossings on trial") }
    books.unfinished = Played { id: rng.below(1 << 40), is_trial }
  }

  edit played = books.unfinished else panic("she has begun one")
  go_to_route(tab)
  due = if played.is_trial { "Pair {played.rounds + 1}" } else { "Going up · {played.rounds + 4}" }
  expect eyebrow(tab).starts_with(due) and eyebrow(tab).contains("Route 1")
  answer(tab, watch(tab))
  climb_cleanly(tab, if played.is_trial { 1 } else { 2 })
  played.rounds += 1
}

fn expect_books(tab: BrowserTab, books: Books) {
  expect tab.is_visible("End outing") == (books.unfinished?.is_trial == false)
  expect tab.is_visible("End trial") == (books.unfinished?.is_trial == true)
  if tab.is_visible("Logbook") { tab.click("Logbook") }

  // There's no way to the logbook from a review.
  if tab.count(css(".paper")) == 0 { return }
  spans = books.logged.filter(it => not it.is_trial).map(it => "{it.rounds + 3}")
  expect tab.texts(css("[aria-label=Outings] tbody tr > :nth-child(2)")).sorted() == spans.sorted()
  expect verdicts_listed(tab).size == books.logged.count(it => it.is_trial)
}

test "whenever storage fills, each tab has what's saved, and her own play that no tab has replaced" {
  set_time_limit(5m)
  var rng = random.new(each(0..4))
  tabs = [open_tab("/"), open_tab("/")]
  var saved = Books {}, known = [Books {}, Books {}], is_full = false
  for _ in 0..16 {
    if rng.below(3) == 0 { is_full = not is_full }
    for tab in tabs { tab.set_storage_full(is_full) }
    at = rng.below(2)
    if is_full and rng.below(5) == 0 {
      tabs[at].reload()
      known[at] = saved
    } else {
      play_on(tabs[at], edit known[at], edit rng)
      if not is_full {
        saved = follow(known[1 - at], saved, known[at])
        known = [saved, saved]
      }
    }

    for i, tab in tabs {
      while tab.is_visible("Dismiss") { tab.click("Dismiss") }
      expect_books(tab, known[i])
    }
  }

  tabs[1].close()
  tabs[0].set_storage_full(false)
  tabs[0].reload()
  expect_books(tabs[0], saved)
}

test "no round goes unsaved without her being told, even after she has dismissed the notice" {
  set_time_limit(2m)
  first = open_tab("/")
  while_full(first, () => climb_cleanly(first, 1))
  first.set_storage_full(true)
  climb_cleanly(first, 2)
  expect first.texts(role(:alert)) == ["Your latest climbs couldn't be saved."]

  first.set_storage_full(false)
  is_replaced = each(false, true)
  climb_cleanly(if is_replaced { open_tab("/") } else { copy first }, 1)
  expect not first.is_visible("Your latest climbs couldn't be saved.")
  expect first.has_text(css("body"), "couldn't be saved here is lost") == is_replaced
}

test "a tab that has missed what another did catches up before it saves" {
  set_time_limit(2m)
  tab = open_tab("/")
  climb_cleanly(tab, 3)
  while_full(tab, () => climb_cleanly(tab, 1))
  unheard(tab, other => {
    other.reload()
    end_outing(other)
  })

  end_outing(tab)
  expect heading(tab) == "Your outing has ended"
  tab.reload()
  expect outings_listed(tab) == 1
}

test "a route whose showing wasn't saved can't be answered once another tab has shown it" {
  set_time_limit(2m)
  tab = open_tab("/")
  climb_cleanly(tab, 1)
  go_to_route(tab)
  var route = List<Ledge>()
  while_full(tab, () => route = watch(tab))
  if each(false, true) {
    other = open_tab("/")
    go_to_route(other)
    expect watch(other) == route
  } else {
    unheard(tab, other => {
      go_to_route(other)
      expect watch(other) == route
    })

    answer(tab, route)
  }

  expect heading(tab) == "Your outing has moved on"
}

test "a yes to ending an outing that was never saved doesn't end another tab's" {
  set_time_limit(2m)
  (first, second) = (open_tab("/"), open_tab("/"))
  while_full(first, () => climb_cleanly(first, 1))
  first.click("End outing")
  climb_cleanly(second, 1)
  first.click("End it")

  expect second.is_visible("End outing")
}

test "a tab that had no room for its logbook follows the tab that has, and loses none of its play" {
  set_time_limit(2m)
  first = open_tab("/")
  first.store(:local, "outing", "\{\"unlogged\":[{json.encode(entry_with(1, 4, 4, 4))}]}")
  while_full(first, () => {
    first.reload()
    climb_cleanly(first, 3)
  })

  second = open_tab("/")
  expect outings_listed(second) == 1
  erases = each(false, true)
  if erases { erase_in(second) }
  end_outing(first)

  for tab in [first, second] {
    tab.reload()
    expect outings_listed(tab) == (if erases { 1 } else { 2 })
  }
}

test "a tab whose choice of pace or sound wasn't saved follows the next that is" {
  (first, second) = (open_tab("/"), open_tab("/"))
  while_full(first, () => {
    choose_pace(first, "Gentle")
    first.click("Turn sound off")
  })

  choose_pace(second, "Brisk")
  second.click("Turn sound off")
  second.click("Turn sound on")
  expect pace_shown(first) == "Pace Brisk" and first.is_visible("Turn sound off")
}
