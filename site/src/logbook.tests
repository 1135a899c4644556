import test_tabs { BrowserTab, css, open_tab }
import ./history { entry_with }
import ./player { fall_three_times }

with test_tabs

fn stored_as(outings: [Text]) -> Text { "\{\"entries\":[{outings.join(",")}]}" }

fn three_outings() -> List<Text> {
  [4, 5, 6].map(span => json.encode(entry_with(span, span, span, span)))
}

fn open_stored(text: Str) -> BrowserTab {
  tab = open_tab("/")
  tab.store(:local, "logbook", text)
  tab.reload()
  tab.click("Logbook")
  tab
}

// Goes from the logbook through a short outing, and back to it by way of a reload.
fn log_another(tab: BrowserTab) {
  tab.click("Back to the cliff")
  fall_three_times(tab)
  tab.click("End outing")
  tab.click("End it")
  tab.reload()
  tab.click("Logbook")
}

fn erase_in(tab: BrowserTab) {
  tab.click("Erase logbook")
  tab.click("Erase")
}

fn listed(tab: BrowserTab) -> Int { tab.count(css("tbody button")) }

fn notices(tab: BrowserTab) -> List<Text> { tab.texts(css(".paper .alert")) }

fn all_stored(tab: BrowserTab) -> Text {
  tab.stored_keys(:local).filter_map(key => tab.stored(:local, key)).join("\n")
}

// Changes the first `word` in the text.
fn misspell(text: Str, word: Str, typo: Str) -> Text {
  (before, some(after)) = text.cut_text(word) else panic("the text has no {word}")
  "{before}{typo}{after}"
}

test "one damaged outing doesn't hide the others, and Erase removes them all" {
  set_time_limit(2m)
  tab = open_stored(misspell(stored_as(three_outings()), "order", "ordex"))
  expect listed(tab) == 2 and tab.is_visible("Over your last 2 outings")
  expect notices(tab) == ["1 outing couldn't be read."]

  log_another(tab)
  expect listed(tab) == 3 and notices(tab) == ["1 outing couldn't be read."]
  expect all_stored(tab).contains("ledges")

  erase_in(tab)
  expect listed(tab) == 0 and notices(tab).is_empty() and not all_stored(tab).contains("ledges")
}
