// Starts a trial on the page, and plays its pairs.
import test_tabs { BrowserTab, css }
import ../route { Route }
import ./player { answer, watch }
import ./samples { Slips, entry_with, route_over }
import ./saves { open_logbook, stored_list }

// Opens the card of an outing with this tidy span going up.
pub fn open_card(span: Int) -> BrowserTab {
  tab = open_logbook(stored_list([entry_with(1, span, span, span)]))
  tab.click(css("tbody button"))
  tab
}

pub fn start_trial(span: Int) -> BrowserTab {
  tab = open_card(span)
  tab.click("Put crossings on trial")
  tab
}

// Watches the route that's being shown, and skips so many ledges of it.
pub fn climb_route(tab: BrowserTab, slips: Slips) -> Route {
  route = route_over(watch(tab))
  is_tidy = route.crossings() == 0 and route.long_leaps() == 0
  answer(tab, route.ledges[if is_tidy { slips.0 } else { slips.1 }..])
  route
}

// Plays from the first route of a pair to the review that finishes the last, and gives the routes.
pub fn play_pairs(tab: BrowserTab, pairs: [Slips]) -> List<Route> {
  var routes = List<Route>()
  for at, slips in pairs {
    if at > 0 { tab.click("Next pair") }
    routes.push(climb_route(tab, slips))
    tab.click("Next route")
    routes.push(climb_route(tab, slips))
  }

  routes
}

// The length of each pair, which both of its routes must have.
pub fn lengths_of(routes: [Route]) -> List<Int> {
  expect routes.chunks(2).all(pair => pair[0].size() == pair[1].size())
  routes.chunks(2).map(pair => Int(pair[0].size()))
}

pub fn end_trial(tab: BrowserTab) {
  tab.click("End trial")
  tab.click("End it")
}
