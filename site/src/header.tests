import test_tabs { css, open_tab, wait }
import ./helpers/player { press_on }
import ./helpers/reader { heading }

with test_tabs

test "the ibex waits while she reads the help" {
  tab = open_tab("/")
  press_on(tab)
  tab.click("How it works")
  expect tab.texts(css(".examples strong")) == ["Tidy", "Tangled", "Leaping"]
  expect tab.has_text(css(".help"), "you can put crossings or long leaps on trial")
  expect tab.has_text(css(".help"), "1.5 seconds at Gentle, 1 at Steady and 0.7 at Brisk")
  wait(1m)
  tab.click("Got it")

  expect heading(tab) == "The ibex waited for you"
}

test "sound stays off after a reload" {
  tab = open_tab("/")
  tab.click("Turn sound off")
  tab.reload()

  expect tab.is_visible("Turn sound on")
}
