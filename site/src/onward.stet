// The button that leads on to the next screen.

// The next screen's button is often in the same place, so the second half of a double click is
// ignored.
pub view Onward(on.press, children: view(), has_focus: Bool = true) {
  <button class="primary" autofocus={has_focus} on.click={if event.click_count < 2 { on.press() }}>
    children()
  </button>
}
