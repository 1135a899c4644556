// A tab whose save has failed, and what other tabs do meanwhile.
import test_tabs { BrowserTab, css, open_tab, wait }
import ./offer { end_trial, play_pairs, start_trial }
import ./player { answer, end_outing, outings_listed, stage, watch }
import ./tabs { go_to_route }
import ./trial_card { verdicts_listed }

with test_tabs

const not_saved = "Your changes couldn't be saved on this device."

// Storage is full for just these steps. She's told, and dismisses the notice.
fn while_full(tab: BrowserTab, steps: fn()) {
  tab.set_storage_full(true)
  steps()
  expect tab.is_visible(not_saved)
  tab.click("Dismiss")
  tab.set_storage_full(false)
}

// From any screen, she climbs so many routes cleanly.
fn climb(tab: BrowserTab, routes: Int) {
  for _ in 0..routes {
    go_to_route(tab)
    answer(tab, watch(tab))
  }
}

test "after a failed save, an outing that another tab ends is logged once, and the next is saved" {
  set_time_limit(2m)
  first = open_tab("/")
  climb(first, 3)
  while_full(first, () => climb(first, 1))
  second = open_tab("/")
  climb(second, 3)
  end_outing(second)
  expect not first.is_visible("End outing")

  climb(first, 6)
  first.reload()
  expect outings_listed(first) == 1
  expect first.texts(css("tbody tr > :not(:first-child)")) == ["5", "5", "5", "–", "–"]
  first.click("Back to the cliff")
  wait(1s)
  first.click("Carry on")
  expect stage(first) == "Going up · 6 ledges · Route 1 of 3"
}

test "so is a trial" {
  set_time_limit(2m)
  first = start_trial(6)
  _ = play_pairs(first, [(0, 1)])
  while_full(first, () => climb(first, 1))
  second = open_tab("/")
  end_trial(second)
  expect not first.is_visible("End trial")

  climb(first, 1)
  first.reload()
  expect first.is_visible("End outing")
  first.click("Logbook")
  expect verdicts_listed(first) == ["No verdict"]
}

test "an outing whose end wasn't saved is listed once, after another tab has ended it too" {
  set_time_limit(2m)
  (first, second) = (open_tab("/"), open_tab("/"))
  climb(first, 3)
  while_full(first, () => {
    end_outing(first)
    expect outings_listed(first) == 1
  })

  end_outing(second)
  climb(second, 3)
  end_outing(second)
  expect outings_listed(second) == 2 and first.count(css("tbody button")) == 2

  for tab in [first, second] {
    tab.reload()
    expect outings_listed(tab) == 2
  }
}
