// Taps by one finger or several.
import json
import test_tabs { BrowserTab, css, open_blank_tab, wait }
import ./cliff { Ledge }
import ./history { entry_with }
import ./player { answer, fall_three_times, heading, press_on, watch }

with test_tabs

fn open_phone() -> BrowserTab {
  tab = open_blank_tab()
  tab.add_touch_screen()
  tab.visit("/")
  tab.resize(390, 760)
  tab
}

fn middle_of(tab: BrowserTab, ledge: Ledge) -> (F64, F64) {
  box = tab.bounding_box(css("#ledge-{ledge} .reach"))
  (box.x + box.width / 2.0, box.y + box.height / 2.0)
}

fn put_down(tab: BrowserTab, finger: Int, ledge: Ledge) {
  (x, y) = middle_of(tab, ledge)
  tab.finger_down(css(".world"), x, y, finger: finger)
}

fn slide(tab: BrowserTab, finger: Int, from: Ledge, right: F64, down: F64) {
  (x, y) = middle_of(tab, from)
  tab.finger_move(css(".world"), x + right, y + down, finger: finger)
}

fn touch(tab: BrowserTab, ledge: Ledge) {
  put_down(tab, 1, ledge)
  tab.finger_up()
}

type Way = up | down | on_trial

// Gets to her turn, and gives the right answer.
fn take_turn(tab: BrowserTab, way: Way) -> List<Ledge> {
  match way {
    :up => press_on(tab)
    :down => {
      fall_three_times(tab)
      tab.click("Turn around")
      wait(1s)
      tab.click("Start down")
    }
    :on_trial => {
      tab.store(:local, "logbook", "\{\"entries\":[{json.encode(entry_with(1, 5, 5, 5))}]}")
      tab.click("Logbook")
      tab.click("Put crossings on trial")
    }
  }

  if way == :down { watch(tab).reversed() } else { watch(tab) }
}

test "two thumbs that overlap both count, going up or down and in a trial" {
  set_time_limit(2m)
  tab = open_phone()
  wanted = take_turn(tab, each(Way.all))
  touch(tab, wanted[0])
  put_down(tab, 1, wanted[1])
  wait(60ms)
  put_down(tab, 2, wanted[2])
  wait(20ms)
  tab.finger_up(finger: 1)
  tab.finger_up(finger: 2)
  for ledge in wanted[3..] { touch(tab, ledge) }
  expect heading(tab) == "Your turn {wanted.size} tapped"

  answer(tab, [])
  expect heading(tab) == "A clean climb"
}

test "a pinch or a swipe taps nothing, and the next tap counts" {
  tab = open_phone()
  _ = take_turn(tab, :up)
  put_down(tab, 1, 5)
  put_down(tab, 2, 6)
  slide(tab, 1, 5, -60.0, 0.0)
  slide(tab, 2, 6, 60.0, 0.0)
  tab.finger_up(finger: 1)
  tab.finger_up(finger: 2)
  expect heading(tab) == "Your turn 0 tapped"

  put_down(tab, 1, 5)
  slide(tab, 1, 6, 0.0, 0.0)
  tab.finger_up()
  expect heading(tab) == "Your turn 0 tapped"

  touch(tab, 5)
  expect heading(tab) == "Your turn 1 tapped"
}
