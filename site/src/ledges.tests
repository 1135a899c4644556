import random
import test_tabs { BrowserTab, css, open_tab, wait }
import ./outing { Outing }
import ./helpers/player { answer, press_on, resume, tap_all, watch }
import ./helpers/reader { heading }

with test_tabs

// Whatever a style or a screen reader could go by, for every ledge.
fn looks(tab: BrowserTab) -> List<Text?> {
  cliff.ledges.flat_map(ledge => {
    ["class", "style", "transform", "tabindex", "aria-label", "aria-pressed", "aria-disabled"].map(
      name => tab.attribute(css("#ledge-{ledge}"), name)
    )
  })
}

// How many shapes are on the cliff, apart from the two figures and the sign that ends a climb.
fn shape_count(tab: BrowserTab) -> Int {
  tab.count(css(".scene svg *:not(.hopper, .hopper *, .goal, .goal *)"))
}

test "the cliff is the same after the ibex and the climber have been over it" {
  set_time_limit(2m)
  tab = open_tab("/")
  untouched = (looks(tab), shape_count(tab))

  press_on(tab)
  route = watch(tab)
  expect (looks(tab), shape_count(tab)) == untouched

  tap_all(tab, route[..3])
  expect (looks(tab), shape_count(tab)) == untouched
  expect tab.count(css(".ledge:focus-visible")) == 0

  answer(tab, [])
  expect (looks(tab), shape_count(tab)) == untouched
}

test "nothing is added to the cliff on a route of any kind, length or direction" {
  set_time_limit(5m)
  tab = open_tab("/")
  (untouched, shapes) = (looks(tab), shape_count(tab))
  var rng = random.new(1)
  var outing = Outing(edit rng), climbed = 0
  while outing.underway?.next_climb() is some(climb) {
    _ = resume(tab, outing)
    while heading(tab) == "Watch the ibex" {
      wait(1s)
      expect shape_count(tab) == shapes
    }

    for ledge in climb.wanted() {
      tap_all(tab, [ledge])
      expect shape_count(tab) == shapes
    }

    expect looks(tab) == untouched
    answer(tab, [])
    expect heading(tab) == "A clean climb" and shape_count(tab) == shapes
    outing.record(climb.wanted(), edit rng)
    climbed += 1
  }

  expect climbed == 35
}
