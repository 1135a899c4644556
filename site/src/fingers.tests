// Taps by one finger or several.
import random
import test_tabs { BrowserTab, css, open_blank_tab, wait }
import ./cliff { Ledge }
import ./helpers/player { answer, fall_three_times, press_on, watch }
import ./helpers/reader { heading }
import ./helpers/samples { entry_with }
import ./helpers/saves { round_underway, stored_list }

with test_tabs

fn open_phone() -> BrowserTab {
  tab = open_blank_tab()
  tab.add_touch_screen()
  tab.visit("/")
  tab.resize(390, 760)
  tab
}

fn middle_of(tab: BrowserTab, ledge: Ledge) -> (F64, F64) {
  box = tab.bounding_box(css("#ledge-{ledge} .reach"))
  (box.x + box.width / 2.0, box.y + box.height / 2.0)
}

fn put_down(tab: BrowserTab, finger: Int, ledge: Ledge) {
  (x, y) = middle_of(tab, ledge)
  tab.finger_down(css(".world"), x, y, finger: finger)
}

fn slide(tab: BrowserTab, finger: Int, from: Ledge, right: F64, down: F64) {
  (x, y) = middle_of(tab, from)
  tab.finger_move(css(".world"), x + right, y + down, finger: finger)
}

fn touch(tab: BrowserTab, ledge: Ledge) {
  put_down(tab, 1, ledge)
  tab.finger_up()
}

type Way = up | down | on_trial

// Gets to her turn, and gives the right answer.
fn take_turn(tab: BrowserTab, way: Way) -> List<Ledge> {
  match way {
    :up => press_on(tab)
    :down => {
      fall_three_times(tab)
      tab.click("Turn around")
      wait(1s)
      tab.click("Start down")
    }
    :on_trial => {
      tab.store(:local, "logbook", stored_list([entry_with(1, 5, 5, 5)]))
      tab.click("Logbook")
      tab.click("Put crossings on trial")
    }
  }

  if way == :down { watch(tab).reversed() } else { watch(tab) }
}

test "two thumbs that overlap both count, going up or down and in a trial" {
  set_time_limit(2m)
  tab = open_phone()
  wanted = take_turn(tab, each(Way.all))
  touch(tab, wanted[0])
  put_down(tab, 1, wanted[1])
  wait(60ms)
  put_down(tab, 2, wanted[2])
  wait(20ms)
  tab.finger_up(finger: 1)
  tab.finger_up(finger: 2)
  for ledge in wanted[3..] { touch(tab, ledge) }
  expect heading(tab) == "Your turn {wanted.size} tapped"

  answer(tab, [])
  expect heading(tab) == "A clean climb"
}

test "a pinch or a swipe taps nothing, and the next tap counts" {
  tab = open_phone()
  _ = take_turn(tab, :up)
  put_down(tab, 1, 5)
  put_down(tab, 2, 6)
  slide(tab, 1, 5, -60.0, 0.0)
  slide(tab, 2, 6, 60.0, 0.0)
  tab.finger_up(finger: 1)
  tab.finger_up(finger: 2)
  expect heading(tab) == "Your turn 0 tapped"

  put_down(tab, 1, 5)
  slide(tab, 1, 6, 0.0, 0.0)
  tab.finger_up()
  expect heading(tab) == "Your turn 0 tapped"

  touch(tab, 5)
  expect heading(tab) == "Your turn 1 tapped"
}

test "a lone finger that was down before her turn taps, and so does one that slides a little" {
  tab = open_phone()
  press_on(tab)
  wait(5399ms)
  expect heading(tab) == "Watch the ibex"
  put_down(tab, 1, 1)
  wait(1ms)
  tab.finger_up()
  expect heading(tab) == "Your turn 1 tapped"

  for (ledge, pixels) in [(Ledge(6), 12.0), (Ledge(9), 20.0)] {
    put_down(tab, 1, ledge)
    slide(tab, 1, ledge, pixels, 0.0)
    tab.finger_up()
    expect heading(tab) == "Your turn 2 tapped"
  }
}

// A finger that's down. It's still a tap if it's on a ledge, and nothing has slid since it landed.
data Held { finger: Int, ledge: Ledge, is_tap: Bool }

// Her hands do things at random. This gives the ledges that she has tapped, in order.
fn fidget(tab: BrowserTab, seed: Int) -> List<Ledge> {
  var rng = random.new(seed)
  var held = List<Held>(), tapped = List<Ledge>()
  while tapped.size < 12 or not held.is_empty() {
    wait(20ms)
    if tapped.size < 12 and rng.below(3) >= held.size {
      finger = [1, 2, 3].first_where(it => not held.any(other => other.finger == it))
        else panic("she has a finger free")
      ledge = Ledge(rng.below(cliff.ledge_count))
      is_tap = rng.below(6) > 0
      if is_tap { put_down(tab, finger, ledge) } else { rest_on_sky(tab, finger) }
      held.push(Held { finger, ledge, is_tap })
      continue
    }

    at = rng.below(held.size)
    chosen = copy held[at]
    match rng.below(12) {
      0 => {
        tab.cancel_touch()
        held = []
      }
      // A swipe, whose finger stays on the screen.
      1 | 2 if held.size == 1 and chosen.is_tap => {
        slide(tab, chosen.finger, chosen.ledge, 0.0, -70.0)
        held[at].is_tap = false
      }
      // A pinch, in which just this finger moves.
      1 | 2 if chosen.is_tap => {
        slide(tab, chosen.finger, chosen.ledge, 0.0, -70.0)
        for it in held { tab.finger_up(finger: it.finger) }
        held = []
      }
      // No finger is ever quite still.
      3 | 4 | 5 if chosen.is_tap => slide(tab, chosen.finger, chosen.ledge, 3.0, 2.0)
      else => {
        tab.finger_up(finger: chosen.finger)
        _ = held.remove(at)
        if chosen.is_tap and tapped.last() != chosen.ledge { tapped.push(chosen.ledge) }
      }
    }

    expect heading(tab) == "Your turn {tapped.size} tapped"
  }

  tapped
}

fn rest_on_sky(tab: BrowserTab, finger: Int) {
  tab.finger_down(css(".world"), 20.0 * F64(finger), 90.0, finger: finger)
}

test "however her fingers overlap, her answer is the ledges that she tapped, as she lifted them" {
  set_time_limit(5m)
  tab = open_phone()
  _ = take_turn(tab, :up)
  tapped = fidget(tab, each(0..8))
  answer(tab, [])

  expect round_underway(tab).answers.first() == tapped
}
