// Puts text in the browser's storage, and reads back what the page has stored.
import json { Json }
import test_tabs { BrowserTab, open_tab }
import ../cliff { Ledge }
import ../climb { Climb }
import ../logbook { Entry, TrialEntry }
import ../progress { Progress }
import ../round { Round }
import ../route { Route }
import ../trio { Kind }

// An unfinished outing, as the page stored it before there were trials. Route 2 of 3 is due.
pub const outing_before_trials = `{"outing":{"rounds":[{"direction":"up","routes":{"tidy":{"ledges":[0,9,6,15]},"tangled":{"ledges":[3,10,6,15]},"leaping":{"ledges":[0,13,1,14]}},"order":["leaping","tidy","tangled"],"answers":[[0,13,1,14],[0,9,6,15],[3,10,6,15]]}],"underway":{"direction":"up","routes":{"tidy":{"ledges":[1,9,0,4,13]},"tangled":{"ledges":[1,9,8,5,13]},"leaping":{"ledges":[3,0,14,6,15]}},"order":["leaping","tidy","tangled"],"answers":[[3,0,14,6,15]]},"has_fall_in_dropped_round":false},"outing_number":1,"showings":4,"owes_answer":false,"unlogged":[]}`

// An unfinished trial, as the page stored it before there were paces. Route 2 of pair 2 is due.
pub const trial_before_paces = `{"trial":{"suspect":"crossings","pairs":[{"direction":"up","routes":{"tidy":{"ledges":[2,4,13,9,14]},"tangled":{"ledges":[1,4,10,6,13]},"leaping":{"ledges":[1,15,0,14,13]}},"order":["tangled","tidy"],"answers":[[4,10,6,13],[2,4,13,9,14]],"suspect":"crossings"}],"underway":{"direction":"up","routes":{"tidy":{"ledges":[1,0,8,10,12]},"tangled":{"ledges":[2,0,1,8,12]},"leaping":{"ledges":[3,4,7,8,14]}},"order":["tangled","tidy"],"answers":[[0,1,8,12]],"suspect":"crossings"}},"outing_number":2,"showings":6,"owes_answer":false,"unlogged":[],"unlogged_trials":[]}`

// The text of one of the logbook's lists, from the text of each entry.
pub fn stored_as(entries: [Text]) -> Text { "\{\"entries\":[{entries.join(",")}]}" }

pub fn stored_list<T: Json>(entries: [T]) -> Text { stored_as(entries.map(it => json.encode(it))) }

// Opens the logbook in a browser that has stored these texts for its lists.
pub fn open_logbook(outings: Str, trials: Str? = none) -> BrowserTab {
  tab = open_tab("/")
  tab.store(:local, "logbook", outings)
  if trials is some(text) { tab.store(:local, "logbook.trials", text) }
  tab.reload()
  tab.click("Logbook")
  tab
}

// Changes the first `word` in the text.
pub fn misspell(text: Str, word: Str, typo: Str) -> Text {
  (before, some(after)) = text.cut_text(word) else panic("the text has no {word}")
  "{before}{typo}{after}"
}

pub fn all_stored(tab: BrowserTab) -> Text {
  tab.stored_keys(:local).filter_map(key => tab.stored(:local, key)).join("\n")
}

pub fn round_underway(tab: BrowserTab) -> Round {
  stored = json.decode<Progress>(tab.stored(:local, "outing") else "")
  stored.underway() else panic("a round is underway")
}

pub fn route_due(tab: BrowserTab) -> Route {
  round_underway(tab).next_climb()?.route else panic("a route is due")
}

// All the routes of the round that's underway, whether or not she has seen them.
pub fn routes_underway(tab: BrowserTab) -> List<List<Ledge>> {
  routes = round_underway(tab).routes
  Kind.all.map(kind => routes.route(kind).ledges)
}

data StoredList<T> { entries: List<T> }
StoredList<T: Json> is Json

fn logged<T: Json + Owned>(tab: BrowserTab, key: Str) -> List<T> {
  json.decode<StoredList<T>>(tab.stored(:local, key) else stored_as([])).entries
}

pub fn logged_rounds(tab: BrowserTab) -> List<Round> {
  logged<Entry>(tab, "logbook").flat_map(entry => entry.outing.rounds)
}

pub fn logged_pairs(tab: BrowserTab) -> List<Round> {
  logged<TrialEntry>(tab, "logbook.trials").flat_map(entry => entry.trial.pairs)
}

// Her climbs, in the order that she made them.
pub fn climbs_in(rounds: [Round]) -> List<Climb> {
  rounds.flat_map(round => round.order.filter_map(kind => round.climb(kind)))
}
