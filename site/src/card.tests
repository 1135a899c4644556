import test_tabs { css, open_tab, wait }
import ./helpers/player { answer, end_outing, play_outing, press_on, tap_all, watch }
import ./helpers/reader { eyebrow, headline_shown, points }

with test_tabs

test "the card of a climber who is thrown by crossings" {
  set_time_limit(3m)
  tab = open_tab("/")
  play_outing(tab, (route, is_down) => {
    match (route.crossings() > 0, route.long_leaps() > 0, is_down) {
      (true, _, false) => 4
      (true, _, true) => 3
      (_, true, _) => 5
      (_, _, false) => 6
      (_, _, true) => 5
    }
  })

  expect headline_shown(tab) == "Crossings make you fall"
  expect tab.has_text(css(".headline"), "Length plays its part too.")
  expect tab.texts(css("#spans-up dt")) == ["Tidy", "Tangled", "Leaping"]
  expect tab.texts(css("#spans-up dd")) == ["6", "4", "5"]
  expect tab.texts(css("#spans-down dd")) == ["5", "<4"]
  expect tab.bounding_boxes(css("#spans-up .peak")).map(box => box.height) == [96.0, 64.0, 80.0]

  expect tab.texts(css(".suspect h4"))
    == ["Length Strong sign", "Crossings Strong sign", "Long leaps No sign"]
  expect tab.texts(css(".bar"))
    == ["Up to 5 0 of 4", "Over 5 2 of 3", "Tidy 2", "Tangled 6", "Tidy 1", "Leaping 2"]
  expect tab.is_visible("Mistakes on 7 matched pairs")
    and tab.is_visible("Mistakes on 4 matched pairs")
  expect tab.is_visible("Tangled went worse in 4, better in 0.")
  expect tab.count(css(".kind-tidy .fill[style*='66%']")) == 1
  expect tab.count(css(".kind-tangled .fill[style*='85%']")) == 1

  expect tab.texts(css("#routes-down h4")) == ["4 ledges", "5 ledges", "6 ledges"]
  expect tab.texts(css("#routes-up .kind-leaping figcaption"))
    == ["Clean", "Clean", "1 mistake", "1 mistake"]

  expect tab.count(css(".fell")) == 10

  tab.click("Copy as text")
  expect tab.copied() == """
    Follow the Ibex: Crossings make you fall.
    Going up: tidy 6, tangled 4, leaping 5
    Going down: tidy 5, tangled <4
    Steady pace
    """

  tab.click("Climb again")
  expect eyebrow(tab) == "Going up · 4 ledges · Route 1 of 3"
}

test "the example in README.md goes as it's shown there" {
  set_time_limit(2m)
  tab = open_tab("/")
  for button in ["Start climbing", "Next route", "Next route"] {
    tab.click(button)
    tap_all(tab, watch(tab))
    tab.click(css(".guide button", text: "Top out"))
    wait(2s)
  }

  end_outing(tab)
  tab.click("Copy as text")
  expect tab.copied() == """
    Follow the Ibex: Nothing made you fall.
    Going up: tidy 4, tangled 4, leaping 4
    Steady pace
    """
}

test "the card of a climber who fell off everything claims nothing" {
  tab = open_tab("/")
  play_outing(tab, (_, _) => 0)

  expect headline_shown(tab) == "It's too close to call"
  expect tab.texts(css(".spans dd")) == ["<4", "<4", "<4", "<4", "<4"]
  expect tab.texts(css(".badge")) == ["Too few climbs", "No sign", "Too few climbs"]
}

test "the card draws each route that she climbed, under its own kind" {
  set_time_limit(2m)
  tab = open_tab("/")
  var drawn = Map<Text, Text>()
  for _ in 0..3 {
    press_on(tab)
    route = watch(tab)
    answer(tab, route)
    drawn[tab.texts(css(".measures strong")).join("")] = points(route)
  }

  end_outing(tab)

  for label, line in drawn {
    expect tab.attribute(css(".round svg[aria-label='{label}'] polyline"), "points") == line
  }

  expect drawn.size == 3 and headline_shown(tab) == "Nothing made you fall"
}
