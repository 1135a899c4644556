// Reads what the page shows.
import test_tabs { BrowserTab, css }
import ../cliff { Ledge }

pub fn is_standing_at(tab: BrowserTab, figure: Str, x: Int, y: Int) -> Bool {
  style = tab.attribute(css("#{figure}"), "style") else ""
  style.contains("translate({x}px, {y}px)")
}

pub fn ledge_under(tab: BrowserTab, figure: Str) -> Ledge? {
  try cliff.ledges.first_where(ledge => {
    is_standing_at(tab, figure, cliff.position(ledge).x, cliff.position(ledge).y)
  })
}

pub fn pace_shown(tab: BrowserTab) -> Text { tab.texts(css(".pace-button")).join("") }

pub fn heading(tab: BrowserTab) -> Text { tab.texts(css(".guide h2")).join("") }

// The line above the guide's heading, such as "Going up · 4 ledges · Route 1 of 3".
pub fn eyebrow(tab: BrowserTab) -> Text { tab.texts(css(".guide .eyebrow")).join("") }

// The conclusion or the verdict at the top of a card or the logbook.
pub fn headline_shown(tab: BrowserTab) -> Text { tab.texts(css(".headline h2")).join("") }

pub fn score(tab: BrowserTab) -> Text { tab.texts(css(".score > div")).join(", ") }

// What stands beside Length, Crossings and Long leaps.
pub fn rulings(tab: BrowserTab) -> List<Text> {
  [1, 2, 3].map(place => tab.texts(css(".suspect:nth-child({place}) .ruling")).join(""))
}

pub fn verdicts_listed(tab: BrowserTab) -> List<Text> {
  tab.texts(css("#trials tbody tr > :last-child"))
}

pub fn notices(tab: BrowserTab) -> List<Text> { tab.texts(css(".paper .alert")) }

pub fn outings_listed(tab: BrowserTab) -> Int {
  tab.click("Logbook")
  tab.count(css("tbody button"))
}

pub fn trials_listed(tab: BrowserTab) -> List<Text> {
  tab.click("Logbook")
  verdicts_listed(tab)
}

// The ledges as a drawn line lists them.
pub fn points(ledges: [Ledge]) -> Text {
  ledges.map(ledge => cliff.position(ledge)).map(at => "{at.x},{at.y}").join(" ")
}
