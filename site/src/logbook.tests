import test_tabs { BrowserTab, css, open_tab }
import ./helpers/player { end_outing, erase_in, fall_three_times }
import ./helpers/reader { notices }
import ./helpers/samples { entry_with }
import ./helpers/saves { all_stored, misspell, open_logbook, stored_as }

with test_tabs

fn three_outings() -> List<Text> {
  [4, 5, 6].map(span => json.encode(entry_with(span, span, span, span)))
}

// Goes from the logbook through a short outing, and back to it by way of a reload.
fn log_another(tab: BrowserTab) {
  tab.click("Back to the cliff")
  fall_three_times(tab)
  end_outing(tab)
  tab.reload()
  tab.click("Logbook")
}

fn listed(tab: BrowserTab) -> Int { tab.count(css("tbody button")) }

test "one damaged outing doesn't hide the others, and Erase removes them all" {
  set_time_limit(2m)
  tab = open_logbook(misspell(stored_as(three_outings()), "order", "ordex"))
  expect listed(tab) == 2 and tab.is_visible("Over your last 2 outings")
  expect notices(tab) == ["1 outing couldn't be read."]

  log_another(tab)
  expect listed(tab) == 3 and notices(tab) == ["1 outing couldn't be read."]
  expect all_stored(tab).contains("ledges")

  erase_in(tab)
  expect listed(tab) == 0 and notices(tab).is_empty() and not all_stored(tab).contains("ledges")
}

// Each of these spoils one outing, and leaves text that can still be split into outings.
fn damaged_copies(outing: Str) -> List<Text> {
  names = ["ended", "outing", "rounds", "direction", "routes", "tidy", "ledges", "order", "answers"]
  (names.list() + ["has_fall_in_dropped_round"]).map(
    name => misspell(outing, "\"{name}\"", "\"{name}x\"")
  )
    + [
      misspell(outing, `"ledges":[`, `"ledges":[99,`),
      misspell(outing, `"answers":[`, `"answers":[[1],`),
      misspell(outing, `"up"`, `"sideways"`),
      misspell(outing, "1970", "then"),
      `{"ended":"1970-01-01T00:00:00Z","outing":{}}`,
      "null",
      "[]",
      "7",
    ].list()
}

// The tidy span going up in each row, which tells those three outings apart.
fn spans_listed(tab: BrowserTab) -> List<Text> { tab.texts(css("tbody tr > :nth-child(2)")) }

test "whatever the damage, and wherever it is, the other outings are listed" {
  set_time_limit(5m)
  var outings = three_outings()
  at = each(0..3)
  outings[at] = each(damaged_copies(outings[at]))
  tab = open_logbook(stored_as(outings))

  expect spans_listed(tab) == [6, 5, 4].filter(span => span != at + 4).map(span => "{span}")
  expect notices(tab) == ["1 outing couldn't be read."]

  erase_in(tab)
  expect not all_stored(tab).contains("ledges")
}

test "a save keeps every outing just as it was, and Erase keeps none, whichever are damaged" {
  set_time_limit(5m)
  outings =
    three_outings().map(it => if each(false, true) { it.replace("order", "ordex") } else { it })
  damaged = outings.count(it => it.contains("ordex"))
  tab = open_logbook(stored_as(outings))
  told = notices(tab)
  expect listed(tab) == 3 - damaged and tab.is_visible("Erase logbook")
  expect told
    == (if damaged == 0 { [] } else { ["{damaged.with_noun("outing")} couldn't be read."] })

  log_another(tab)
  expect listed(tab) == 4 - damaged and notices(tab) == told
  expect outings.all(it => all_stored(tab).contains(it))

  erase_in(tab)
  expect notices(tab).is_empty() and not all_stored(tab).contains("ledges")
}

test "the last ten readable outings are judged together" {
  set_time_limit(2m)
  outings =
    List.filled_by(11, day => json.encode(entry_with(day + 1, 5, if day < 2 { 3 } else { 5 }, 5)))
  tab = open_logbook(stored_as(outings + ["null", "null"]))

  expect tab.is_visible("Over your last 10 outings")
    and notices(tab) == ["2 outings couldn't be read."]
  expect tab.is_visible("Tangled went worse in 3, better in 0.")
}

test "a logbook that can't be split is owned up to, kept through a save, and can be erased" {
  set_time_limit(2m)
  whole = stored_as(three_outings())
  text = each(whole.first_bytes(whole.size / 2), misspell(whole, "entries", "entriex"), "[{whole}]")
  tab = open_logbook(text)
  expect listed(tab) == 0 and notices(tab) == ["The logbook couldn't be read."]

  if each(false, true) {
    log_another(tab)
    expect listed(tab) == 1 and notices(tab) == ["An older part of the logbook couldn't be read."]
    expect all_stored(tab).contains(text)
  }

  erase_in(tab)
  expect notices(tab).is_empty() and not all_stored(tab).contains("ledges")
  expect not tab.is_visible("Erase logbook")
}

test "Erase works when storage is full" {
  whole = stored_as(three_outings())
  tab = open_logbook(whole.first_bytes(whole.size / each(1, 2)))
  tab.set_storage_full(true)
  erase_in(tab)

  expect listed(tab) == 0 and notices(tab).is_empty() and not all_stored(tab).contains("ledges")
}

test "a logbook that's spoiled twice loses neither text" {
  set_time_limit(2m)
  [first, second, _] = three_outings() else panic("there are three")
  tab = open_logbook(first)
  log_another(tab)
  tab.store(:local, "logbook", second)
  tab.reload()
  tab.click("Logbook")
  log_another(tab)
  expect listed(tab) == 1 and all_stored(tab).contains(first) and all_stored(tab).contains(second)

  erase_in(tab)
  expect notices(tab).is_empty() and not all_stored(tab).contains("ledges")
}

test "outings that an earlier version set aside are listed once, and erased in every tab" {
  [first, second, third] = three_outings() else panic("there are three")
  tab = open_logbook(stored_as([third]))
  tab.store(:local, "logbook.unread", stored_as([misspell(first, "order", "ordex"), second, third]))
  tab.store(:local, "logbook.replaced", stored_as([first]))
  other = open_tab("/")
  other.click("Logbook")
  expect [tab, other].all(it => spans_listed(it) == ["6", "5"])
  expect [tab, other].all(it => notices(it) == ["1 outing couldn't be read."])

  erase_in(tab)
  expect [tab, other].all(it => listed(it) == 0 and notices(it).is_empty())
  expect not all_stored(tab).contains("ledges")
}

test "outings in the words of earlier versions are still read" {
  routes = `{"tidy":{"ledges":[2,10,6,14]},"tangled":{"ledges":[3,10,6,15]},"leaping":{"ledges":[1,13,3,14]}}`
  round = `{"direction":"up","routes":ROUTES,"order":["tangled","tidy","leaping"],"answers":[[3],[2,10,6,14],[1]]}`
  entry = `{"ended":"2026-12-01T10:00:00.250Z","outing":{"rounds":[ROUND]REST}}`
    .replace("ROUND", round.replace("ROUTES", routes))
    .replace("REST", each("", `,"has_fall_in_dropped_round":true`))
  tab = open_logbook(stored_as([entry]))

  expect spans_listed(tab) == ["4"] and notices(tab).is_empty()
}
