// The ledges, as buttons. This view is told nothing about the route or her answer, so no ledge can
// show that it has been visited.
import ./cliff { Ledge }

const tier_names = ["Lowest", "Second", "Third", "Highest"]
const place_names = ["far left", "left", "right", "far right"]

pub fn name_of(ledge: Ledge) -> Text {
  "{tier_names[cliff.tier(ledge)]} tier, {place_names[ledge % cliff.ledges_per_tier]}"
}

// Whether this key presses a button. If so, it does nothing else.
pub fn is_press(event: KeyEvent) -> Bool {
  if event.key != "Enter" and event.key != " " { return false }
  event.prevent_default()
  not event.repeat
}

// With Alt, Ctrl or Meta, an arrow or Tab goes to another page, tab or window, and steers nothing.
pub fn is_for_browser(event: KeyEvent) -> Bool { event.alt or event.ctrl or event.meta }

// A click leaves the focus on a ledge that she has visited, so it's hidden until she steers it.
pub var shows_cursor = true

pub fn show_cursor() { @shows_cursor = true }

pub fn hide_cursor() { @shows_cursor = false }

pub fn focus(ledge: Ledge) {
  show_cursor()
  Window.focus("ledge-{ledge}")
}

// Leaves the focus as a click on this ledge would.
pub fn focus_unseen(ledge: Ledge) {
  hide_cursor()
  Window.focus("ledge-{ledge}")
}

// The arrow keys move the focus along a tier, or to the next one.
fn steer(event: KeyEvent, from: Ledge) {
  if is_for_browser(event) { return }
  place = from % cliff.ledges_per_tier
  to = match event.key {
    "ArrowUp" => from + cliff.ledges_per_tier
    "ArrowDown" => from - cliff.ledges_per_tier
    "ArrowLeft" => if place > 0 { from - 1 } else { from }
    "ArrowRight" => if place < cliff.ledges_per_tier - 1 { from + 1 } else { from }
    else => return
  }

  event.prevent_default()
  event.stop_propagation()
  focus(Ledge.of(to) else from)
}

pub view Ledges(on.tap: Ledge) {
  for ledge in cliff.ledges {
    at = cliff.position(ledge)
    <g
      id="ledge-{ledge}"
      class="ledge"
      role="button"
      tabindex="0"
      aria-label={name_of(ledge)}
      transform="translate({at.x} {at.y})"
      on.click={on.tap(ledge)}
      on.keydown={if is_press(event) { on.tap(ledge) } else { steer(event, ledge) }}
    >
      <rect class="reach" x="-64" y="-52" width="128" height="98" rx="18"/>
      <path class="shadow" d="M -40 10 L 50 6 L 44 34 L 22 58 L 2 44 L -18 40 Z"/>
      <path class="underside" d="M -48 4 H 48 L 37 22 L 18 27 L 4 40 L -14 28 L -34 23 Z"/>
      <path class="lit-side" d="M -48 4 H -4 L 4 40 L -14 28 L -34 23 Z"/>
      <path class="top" d="M -42 -5 H 40 L 50 2 L 45 9 H -44 L -51 3 Z"/>
    </g>
  }
}
