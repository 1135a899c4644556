import test_tabs { BrowserTab, css, open_tab, wait }
import ./cliff
import ./ledges { name_of }
import ./helpers/player { answer, fall_three_times, press_on, tap_all, watch }
import ./helpers/reader { eyebrow, heading, is_standing_at, ledge_under }

with test_tabs

test "the cliff has sixteen ledges, and no two overlap" {
  boxes = open_tab("/").bounding_boxes(css(".ledge .reach"))

  expect boxes.size == 16
  expect boxes.all(box => boxes.count(other => box.overlaps(other)) == 1)
}

test "the ibex waits at the top, and she joins it by repeating its route" {
  tab = open_tab("/")
  tab.click("Start climbing")
  route = watch(tab)
  expect route.size == 4 and is_standing_at(tab, "ibex", 320, 118)

  tap_all(tab, route)
  expect ledge_under(tab, "climber") == route[3] and tab.is_visible("4 tapped")
  tab.click("The summit")
  wait(2s)
  expect heading(tab) == "A clean climb" and is_standing_at(tab, "climber", 258, 118)
  expect tab.count(css(".rope")) == 0
}

test "skipping the first ledge is one mistake, and she falls" {
  tab = open_tab("/")
  tab.click("Start climbing")
  answer(tab, watch(tab)[1..])

  expect heading(tab) == "1 mistake" and tab.count(css(".rope")) == 1
}

// Presses the pointer where a ledge is drawn, whether or not it can be clicked.
fn click_on_ledge(tab: BrowserTab) {
  box = tab.bounding_box(css("#ledge-5 .reach"))
  tab.point_at(css(".world"), box.x + box.width / 2.0, box.y + box.height / 2.0)
  tab.pointer_down()
  tab.pointer_up()
}

test "taps do nothing while she watches, or once she has finished" {
  tab = open_tab("/")
  tab.click("Start climbing")
  click_on_ledge(tab)
  route = watch(tab)
  expect tab.is_visible("0 tapped") and tab.is_disabled(css(".guide .primary"))
  click_on_ledge(tab)
  expect tab.is_visible("1 tapped")
  tab.click("Step back")

  answer(tab, route)
  click_on_ledge(tab)
  expect heading(tab) == "A clean climb"
}

test "a double click is one tap, and a stray tap can be taken back" {
  tab = open_tab("/")
  tab.click("Start climbing")
  route = watch(tab)
  tab.double_click(name_of(route[0]))
  tab.click(name_of(route[2]))
  tab.click("Step back")
  expect ledge_under(tab, "climber") == route[0]

  answer(tab, route[1..])
  expect heading(tab) == "A clean climb"
}

test "she runs out of rope after sixteen taps" {
  tab = open_tab("/")
  tab.click("Start climbing")
  _ = watch(tab)
  tap_all(tab, cliff.ledges + [0])

  expect tab.is_visible("16 tapped") and tab.has_text(css(".guide"), "out of rope")
}

test "practice can be repeated, and isn't part of the outing" {
  tab = open_tab("/")
  tab.click("Practice first")
  expect eyebrow(tab) == "Going up · 3 ledges · Practice"
  answer(tab, watch(tab))
  tab.click("Practice again")
  answer(tab, watch(tab)[1..])
  tab.click("Climb for real")

  expect eyebrow(tab) == "Going up · 4 ledges · Route 1 of 3"
}

test "one clean route in a round earns longer ones" {
  tab = open_tab("/")
  for number in 1..=3 {
    press_on(tab)
    expect eyebrow(tab) == "Going up · 4 ledges · Route {number} of 3"
    answer(tab, watch(tab)[if number == 2 { 0 } else { 1 }..])
  }

  tab.click("On to 5 ledges")
  expect watch(tab).size == 5
}

test "after three falls she turns around, and has to retrace routes backward" {
  tab = open_tab("/")
  fall_three_times(tab)
  tab.click("Turn around")
  tab.click("Practice first")
  answer(tab, watch(tab).reversed())
  expect heading(tab) == "A clean climb"

  tab.click("Climb for real")
  expect eyebrow(tab) == "Going down · 4 ledges · Route 1 of 2"
  expect is_standing_at(tab, "climber", 258, 118)
  answer(tab, watch(tab))
  expect heading(tab) == "3 mistakes"

  tab.click("Next route")
  tap_all(tab, watch(tab).reversed())
  tab.click("The meadow")
  wait(2s)
  expect heading(tab) == "A clean climb" and is_standing_at(tab, "climber", 250, 790)
}

test "if the page is hidden while the ibex climbs, it takes a new route when she's ready" {
  tab = open_tab("/")
  tab.click("Start climbing")
  wait(2500ms)
  tab.hide()
  wait(1m)
  tab.show()
  expect is_standing_at(tab, "ibex", 320, 790)

  tab.click("Watch a new route")
  route = watch(tab)
  answer(tab, route)
  expect route.size == 4 and heading(tab) == "A clean climb"
}

test "on a phone, a double tap on Turn around doesn't skip what it says next" {
  set_time_limit(2m)
  tab = open_tab("/")
  tab.resize(390, 760)
  fall_three_times(tab)
  box = tab.bounding_box("Turn around")
  tab.double_click("Turn around")

  expect heading(tab) == "Now for the way down" and tab.bounding_box("Start down").overlaps(box)
}

test "on a small phone, the guide covers no ledge, and no ledge moves between watching and climbing" {
  tab = open_tab("/")
  (width, height) = each((320, 568), (390, 760), (740, 360))
  tab.resize(width, height)
  press_on(tab)
  boxes = tab.bounding_boxes(css(".ledge .reach"))
  tap_all(tab, watch(tab))

  guide = tab.bounding_box(css(".guide"))
  expect tab.bounding_boxes(css(".ledge .reach")) == boxes
  expect not (boxes + [tab.bounding_box(css(".goal .sign"))]).any(box => box.overlaps(guide))
  expect not tab.overflows_horizontally(css("html"))
}

test "random clicking breaks nothing" {
  set_time_limit(3m)
  open_tab("/").run_random_steps(150)
}
