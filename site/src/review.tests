import test_tabs { css, open_tab }
import ./cliff { Ledge }
import ./helpers/player { answer, fall_three_times, press_on, watch }
import ./helpers/reader { points }

with test_tabs

fn meters(ledges: [Ledge]) -> F64 {
  List
    .filled_by(ledges.size - 1, at => {
      (from, to) = (cliff.position(ledges[at]), cliff.position(ledges[at + 1]))
      F64(to.x - from.x).hypot(F64(to.y - from.y)) / 50.0
    })
    .sum()
}

test "the sketch has the route that the ibex took, and the path that she took" {
  tab = open_tab("/")
  press_on(tab)
  route = watch(tab)
  expect tab.count(css(".sketch")) == 0
  stray = cliff.ledges.first_where(ledge => not route.has(ledge)) else panic("it has only four")
  taps: List<Ledge> = [route[0], route[2], route[3], stray]
  answer(tab, taps)

  expect tab.attribute(css(".sketch .route"), "points") == points(route)
  expect tab.attribute(css(".sketch .taken"), "points") == points(taps)
  expect tab.texts(css(".sketch .skipped")) == ["2"] and tab.count(css(".sketch .stray")) == 1

  told = tab.texts(css(".slips li"))
  expect told.size == 2 and told[0].starts_with("You skipped ledge 2")
  expect told[1] == "You added a ledge after 4."
}

test "a round has one route of each kind, and the tidy and tangled ones are about as long" {
  tab = open_tab("/")
  var lengths = Map<Text, F64>()
  for _ in 0..3 {
    press_on(tab)
    route = watch(tab)
    answer(tab, route)

    words = tab.texts(css(".measures")).join("").words().list().map(word => copy word)
    expect (words[2].to_float() else 0.0).is_near(meters(route), 0.12)
    expect words[4] == (if words[0] == "Tangled" { "1" } else { "0" })
    expect (words[6] == "0") == (words[0] != "Leaping")
    expect tab.count(css(".sketch .taken")) == 0
    lengths[words[0]] = meters(route)
  }

  expect lengths.keys().sorted() == ["Leaping", "Tangled", "Tidy"]
  expect 0.95 < (lengths.get("Tidy") else 0.0) / (lengths.get("Tangled") else 0.0) < 1.05
}

test "if she forgets to go backward, she's told so" {
  tab = open_tab("/")
  fall_three_times(tab)
  tab.click("Turn around")
  tab.click("Start down")
  route = watch(tab)
  answer(tab, route)

  expect tab.has_text(css(".slips"), "That was the way up.")
  numbers = route
    .map(ledge => cliff.position(ledge))
    .flat_map(at => tab.texts(css(".stop[transform='translate({at.x} {at.y})']")))
  expect numbers == ["4", "3", "2", "1"]
}

test "a long list of mistakes is cut short" {
  tab = open_tab("/")
  press_on(tab)
  route = watch(tab)
  answer(tab, cliff.ledges.filter(ledge => not route.has(ledge)))

  expect tab.is_visible("12 mistakes") and tab.texts(css(".slips li"))[3..] == ["And 9 more."]
}
