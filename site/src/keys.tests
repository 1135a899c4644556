import test_tabs { BrowserTab, css, open_tab, wait }
import ./cliff { Ledge }
import ./ledges { name_of }
import ./helpers/player { watch }
import ./helpers/reader { heading, ledge_under }

with test_tabs

fn steer(tab: BrowserTab, from: Ledge, to: Ledge) {
  (up, right) = (to / 4 - from / 4, to % 4 - from % 4)
  for _ in 0..up.abs() {
    tab.press(if up > 0 { "up" } else { "down" })
  }

  for _ in 0..right.abs() {
    tab.press(if right > 0 { "right" } else { "left" })
  }
}

test "a whole climb can be made with the keyboard" {
  tab = open_tab("/")
  tab.press("enter")
  route = watch(tab)
  tab.press("up")
  for i, ledge in route {
    steer(tab, if i == 0 { 0 } else { route[i - 1] }, ledge)
    tab.press("enter")
  }

  tab.press("backspace")
  expect ledge_under(tab, "climber") == route[2]
  tab.press("space")
  tab.press("f")
  wait(2s)
  expect heading(tab) == "A clean climb" and tab.is_focused("Next route")
}

test "the focus stops at the edges of the cliff" {
  tab = open_tab("/")
  tab.press("enter")
  _ = watch(tab)
  for key in ["up", "down", "up", "left"] { tab.press(key) }
  expect tab.is_focused(name_of(4))

  for _ in 0..5 { tab.press("right") }
  expect tab.is_focused(name_of(7))
}

test "a screen reader is told each ledge while the ibex is on it, and no longer" {
  tab = open_tab("/")
  tab.press("enter")
  wait(2500ms)
  ledge = ledge_under(tab, "ibex") else panic("the ibex is on its second ledge")
  expect tab.texts(css("#commentary")) == [name_of(ledge)]

  wait(4s)
  expect tab.texts(css("#commentary")) == ["Your turn"]
}

test "Alt+Left doesn't put the cursor on a ledge" {
  tab = open_tab("/")
  tab.press("enter")
  _ = watch(tab)
  tab.press("alt+left")

  expect tab.count(css(".ledge:focus")) == 0
}
