// The keys that work anywhere on the page during her turn.
import widgets/shortcuts { Command }
import ./cliff
import ./ledges
import ./phases
import ./screens

pub type Shortcut = step_back | finish

pub const commands: List<Command<Shortcut>> = [
  Command { id: :step_back, label: "Step back", keys: "backspace" },
  Command { id: :finish, label: "Finish the climb", keys: "f" },
]

var listener = shortcuts.Listener()

pub fn press(event: KeyEvent) {
  if screens.phase != :climbing or ledges.is_for_browser(event) { return }
  if event.key == "Tab" { ledges.show_cursor() }

  // A ledge keeps the arrow keys to itself, so this is only reached while none has the focus.
  if event.key.starts_with("Arrow") {
    event.prevent_default()
    ledges.focus(if screens.direction == :up { 0 } else { cliff.top_tier * cliff.ledges_per_tier })
  }

  shortcut = @listener.press(event, commands) else return
  match shortcut {
    :step_back => phases.step_back()
    :finish => phases.finish()
  }
}
