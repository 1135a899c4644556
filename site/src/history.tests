import test_tabs { BrowserTab, css, open_tab }
import ./helpers/player { answer, end_outing, erase_in, fall_three_times, press_on, watch }
import ./helpers/reader { headline_shown }
import ./helpers/samples { entry_with, play }
import ./helpers/saves { open_logbook, stored_list }

with test_tabs

fn spans_in_row(tab: BrowserTab, number: Int) -> List<Text> {
  tab.texts(css("tbody tr")).get(number - 1)?.words().list().last_items(5).map(word => copy word)
    else []
}

test "the newest outing is listed first, and opens its own card" {
  tab = open_logbook(stored_list([entry_with(1, 7, 5, 6), entry_with(2, 5, 4, 8)]))
  expect spans_in_row(tab, 1) == ["5", "4", "8", "4", "<4"]
  expect spans_in_row(tab, 2) == ["7", "5", "6", "6", "4"]

  tab.click(css("tbody tr:has(+ tr) + tr button"))
  expect tab.texts(css(".paper > .eyebrow")) == ["Route card · Jan 1, 1970"]
  expect tab.texts(css(".spans dd")) == ["7", "5", "6", "6", "4"]
}

test "a page lists 25 outings, and a row of the next opens its own card" {
  set_time_limit(2m)
  later = List.filled_by(29, at => entry_with(at + 2, 4, 4, 4))
  tab = open_logbook(stored_list([entry_with(1, 7, 5, 5)].list() + later))
  expect tab.count(css("tbody button")) == 25
  tab.click("Next page")
  expect tab.count(css("tbody button")) == 5

  tab.click(css("tbody tr:last-child button"))
  expect tab.texts(css(".paper > .eyebrow")) == ["Route card · Jan 1, 1970"]
  expect tab.texts(css(".spans dd")) == ["7", "5", "5", "6", "4"]
}

test "a weakness that one outing can't show comes out over several" {
  one = open_logbook(stored_list([entry_with(1, 6, 6, 5)]))
  expect headline_shown(one) == "Length makes you fall"

  four = open_logbook(stored_list(List.filled_by(4, day => entry_with(day + 1, 6, 6, 5))))
  expect headline_shown(four) == "Long leaps make you fall"
  expect four.is_visible("Leaping went worse in 4, better in 0.")
}

test "only the last ten outings are judged together" {
  set_time_limit(2m)
  tab = open_logbook(
    stored_list(List.filled_by(12, day => entry_with(day + 1, 5, if day < 2 { 3 } else { 5 }, 5)))
  )

  expect tab.is_visible("Over your last 10 outings")
    and tab.is_visible("Tangled went worse in 0, better in 0.")
}

test "an outing is logged once, even if she reloads before opening its card" {
  set_time_limit(2m)
  tab = open_tab("/")
  fall_three_times(tab)
  tab.click("Turn around")
  for _ in 0..2 {
    press_on(tab)
    answer(tab, watch(tab))
  }

  expect tab.is_visible("See your route card")
  tab.reload()
  tab.click("Logbook")

  expect tab.count(css("tbody button")) == 1
}

test "outings from two tabs are both kept" {
  set_time_limit(2m)
  tabs = [open_tab("/"), open_tab("/")]
  for tab in tabs {
    fall_three_times(tab)
    end_outing(tab)
  }

  tabs[0].click("Logbook")

  expect tabs[0].count(css("tbody button")) == 2
}

test "erasing asks first, and leaves an empty logbook" {
  tab = open_logbook(stored_list([entry_with(1, 5, 5, 5)]))
  tab.click("Erase logbook")
  tab.press("escape")
  expect tab.count(css("tbody button")) == 1

  erase_in(tab)
  tab.reload()
  tab.click("Logbook")
  expect tab.is_visible("Finish an outing, and its route card will be kept here.")
}

test "each column sorts by its own spans" {
  (label, column) = each(
    ("Tidy up", 0),
    ("Tangled up", 1),
    ("Leaping up", 2),
    ("Tidy down", 3),
    ("Tangled down", 4),
  )
  tab = open_logbook(stored_list([
    entry_with(1, 5, 7, 6), entry_with(2, 6, 5, 7), entry_with(3, 7, 6, 5),
  ]))
  tab.click(css("th button", text: label))
  spans = [1, 2, 3].map(row => copy spans_in_row(tab, row)[column])

  expect spans.is_sorted() or spans.reversed().is_sorted()
}

test "a conclusion that rests on two rounds is said to be unsure" {
  unsure = open_logbook(stored_list([entry_with(1, 7, 6, 7)]))
  expect unsure.has_text(css(".headline"), "could still be luck")

  sure = open_logbook(stored_list([entry_with(1, 7, 5, 7)]))
  expect not sure.has_text(css(".headline"), "could still be luck")
}

// Outings in which she's clean on every route up to her spans, which are for going up and down.
fn outings_with(spans: [(Int, Int)]) -> List<Entry> {
  List.filled_by(spans.size, at => {
    (up, down) = spans[at]
    outing = play(seed: at, (_, stage) => {
      if stage.length > (if stage.direction == :up { up } else { down }) { 1 } else { 0 }
    })

    Entry { ..entry_with(at + 1, 4, 4, 4), outing }
  })
}

fn length_finding(tab: BrowserTab) -> List<Text> {
  tab.texts(css(".headline h2, .suspect:first-child :is(.badge, .bar)"))
}

test "one good day doesn't clear length, and its own card is judged alone" {
  set_time_limit(2m)
  tab = open_logbook(stored_list(outings_with([(5, 4)].repeat(9) + [(8, 4)])))
  expect length_finding(tab)
    == ["Length makes you fall", "Strong sign", "Up to 5 10 of 40", "Over 5 10 of 13"]

  tab.click(css("tbody tr:first-child button"))
  expect length_finding(tab)
    == ["Length makes you fall", "Weak sign", "Up to 6 1 of 5", "Over 6 1 of 3"]
}

test "the longer routes go by the lower of two outings, and not by a flawless one" {
  set_time_limit(2m)
  two = open_logbook(stored_list(outings_with([(5, 4), (8, 4)])))
  expect length_finding(two)
    == ["Length makes you fall", "Weak sign", "Up to 5 2 of 8", "Over 5 2 of 5"]

  ten = open_logbook(stored_list(outings_with([(6, 5)].repeat(9) + [(10, 10)])))
  expect length_finding(ten)
    == ["Length makes you fall", "Weak sign", "Up to 5 0 of 40", "Over 5 18 of 37"]
}

test "the longer routes go by the middle of three outings" {
  tab = open_logbook(stored_list(outings_with([(5, 4), (7, 6), (9, 8)])))

  expect length_finding(tab)
    == ["Length makes you fall", "Weak sign", "Up to 6 2 of 17", "Over 6 4 of 10"]
}
