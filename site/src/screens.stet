// Which screen this tab is on.
import ./attempt { Attempt, Phase }
import ./climb { Direction }
import ./game
import ./logbook { Finished }
import ./venture { VentureKind }

pub type Screen =
  | welcome
  | turnaround
  | attempt(Attempt)
  | gave_way(VentureKind, Direction)
  | card(Finished)
  | logbook

// Until she opens another, she's on the first screen, which depends on what's due.
var opened: Screen? = none
live first_screen: Screen = if game.underway?.direction == :down { :turnaround } else { :welcome }
pub live screen: Screen = @opened else @first_screen

pub live attempt: Attempt? = if @opened is some(:attempt(current)) { current } else { none }
pub live phase: Phase? = @attempt?.phase
pub live has_route_in_hand = @phase is some(:watching | :climbing)

pub live direction: Direction = match @screen {
  :attempt(current) => current.climb.direction
  :turnaround => :down
  :gave_way(_, last_direction) => last_direction
  :welcome | :card(_) | :logbook => :up
}

pub fn open(take next: Screen) { @opened = next }

pub fn open_first_screen() { @opened = none }

// Does nothing unless there's an attempt on the screen.
pub fn change_attempt(change: fn(edit Attempt)) {
  if edit @opened is some(:attempt(current)) { change(edit current) }
}
