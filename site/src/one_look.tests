// Once the ibex has left the meadow, that showing of a route is her only one.
import json { Json }
import test_tabs { BrowserTab, css, open_tab, wait }
import ./cliff { Ledge }
import ./player {
  answer, climb_cleanly, end_outing, fall_three_times, heading, ledge_under, press_on, stage,
  tap_all, watch,
}
import ./round { Round }
import ./trio { Kind }

with test_tabs

data SavedOuting { underway: Round }
data SavedProgress { outing: SavedOuting }
SavedProgress is Json

// All the routes of the round that's underway, whether or not she has seen them.
fn routes_underway(tab: BrowserTab) -> List<List<Ledge>> {
  saved = json.try_decode<SavedProgress>(tab.stored(:local, "outing") else "")
  routes = saved?.outing.underway.routes else panic("a round is underway")
  Kind.all.map(kind => routes.route(kind).ledges)
}

// Checks that she's told why the round starts over, and goes on to its first route.
fn start_over(tab: BrowserTab, why: Str, at: Str) {
  expect heading(tab) == "The round starts over" and tab.has_text(css(".guide"), why)
  expect stage(tab) == at
  wait(1s)
  press_on(tab)
  expect stage(tab) == at
}

test "a reload in her turn starts the round over, and only a fall is remembered of it" {
  set_time_limit(2m)
  tab = open_tab("/")
  climb_cleanly(tab, 3)
  press_on(tab)
  replaced = routes_underway(tab)
  answer(tab, watch(tab)[1..])
  press_on(tab)
  tap_all(tab, watch(tab)[..2])

  tab.reload()
  tab.click("Carry on")
  start_over(tab, "reload", "Going up · 5 ledges · Route 1 of 3")
  for number in 1..=3 {
    if number > 1 { press_on(tab) }
    route = watch(tab)
    expect not replaced.has(route)
    answer(tab, route)
  }

  end_outing(tab)
  expect tab.texts(css(".round h4")) == ["4 ledges", "5 ledges"]
  expect tab.texts(css(".round figcaption")).join(" ") == "Clean Clean Clean Clean Clean Clean"
  expect tab.texts(css("#spans-up dd")) == ["5", "5", "5"]
  expect tab.texts(css(".headline h2")) == ["It's too close to call"]
}
