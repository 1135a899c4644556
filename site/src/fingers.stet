// Her fingers on the ledges. A browser sends no click once two fingers are down, and no pointer
// events once one has slid, so this goes by touch events.
import browser
import ./cliff { Ledge }
import ./hand { Hand, Spot }
import ./ledges
import ./phases

// This is only drawn in her turn, so it doesn't follow a finger that was already down. That one
// landed on no ledge, since they were inert, so nothing here stops its click. If it's a lone
// finger, the click taps the ledge under it.
pub view Fingers() {
  var hand = Hand()
  var last_lift = 0.0

  task listen {
    document.on_touchstart(event => {
      for touch in event.changed_touches {
        @hand.land(touch.identifier, spot_of(touch), ledge_of(touch.target.as<Element>()))
      }
    })

    document.on_touchmove(event => {
      // Chromium can hold back the end of a swipe until another finger has the same number.
      if event.time_stamp < @last_lift { return }
      for touch in event.changed_touches { @hand.move(touch.identifier, spot_of(touch)) }
    })

    document.on_touchend(event => {
      @last_lift = event.time_stamp
      for touch in event.changed_touches { lift(touch, event) }
    })

    await sleep(forever)
  }

  fn lift(touch: Touch, event: TouchEvent) {
    under = ledge_of(document.element_from_point(touch.client_x, touch.client_y))
    if @hand.lift(touch.identifier, spot_of(touch), under) is some(ledge) {
      ledges.focus_unseen(ledge)
      phases.tap(ledge)
    }

    // Otherwise a click would follow.
    if event.cancelable and ledge_of(touch.target.as<Element>()) is not none {
      event.prevent_default()
    }
  }
}

// A pinch zooms the page along with the fingers, so they're followed on the screen.
fn spot_of(touch: Touch) -> Spot { Spot { x: touch.screen_x, y: touch.screen_y } }

fn ledge_of(part: Element?) -> Ledge? {
  id = try part?.closest(".ledge")?.id
  try cliff.ledges.first_where(ledge => id == "ledge-{ledge}")
}
