// One try at one route.
import json { Json }
import ./alignment { Step }
import ./cliff { Ledge }
import ./route { Route }

pub table Direction | label: Str {
  up                | "Going up"
  down              | "Going down"
}

pub Direction is Json

// This leaves plenty of room for stray taps on the longest route.
pub const most_taps = 16

pub type Taps = List<Ledge> where it.size <= most_taps

pub data Climb { route: Route, direction: Direction, taps: Taps = [] }

// The ledges that she should tap, in order.
pub fn Climb.wanted(self) -> List<Ledge> {
  claim result.size == @route.size()
  claim if @direction == :up { result == @route.ledges }

  // Going down, she starts with the ibex's last ledge and ends with its first.
  claim if @direction == :down {
    every at in 0..result.size { result[at] == @route.ledges[result.size - 1 - at] }
  }

  match @direction {
    :up => @route.ledges
    :down => @route.ledges.reversed()
  }
}

pub fn Climb.is_clean(self) -> Bool {
  claim result
    == (@taps == if @direction == :up { @route.ledges } else { @route.ledges.reversed() })

  // Tapping the way up never passes for the way down.
  claim if @direction == :down and @taps == @route.ledges { not result }

  @taps == @wanted()
}

pub fn Climb.steps(self) -> List<Step> {
  claim alignment.is_best(result, @wanted(), @taps)

  alignment.align(@wanted(), @taps)
}

pub fn Climb.mistakes(self) -> Int {
  claim result == alignment.cost(@steps())
  claim (result == 0) == @is_clean()
  claim every at in 0..@route.size() {
    if @taps == @wanted()[..at] + @wanted()[at + 1..] { result == 1 }
  }

  alignment.mistakes(@steps())
}

// A second tap on the ledge where she stands is taken for a double click. Any other ledge is
// accepted, even one that she has used, since refusing it would show that she had been there.
pub fn Climb.tap(edit self, ledge: Ledge) -> Bool {
  claim result == (old @taps.last() != ledge and old @taps.size < most_taps)
  claim if result { @taps == old @taps + [ledge] } else { @taps == old @taps }
  claim @route == old @route and @direction == old @direction

  if @taps.last() == ledge or @taps.size == most_taps { return false }
  @taps = @taps + [ledge]
  true
}

pub fn Climb.step_back(edit self) {
  claim @taps == (old @taps)[..max(old @taps.size - 1, 0)]
  claim @route == old @route and @direction == old @direction

  if not @taps.is_empty() { @taps = @taps[..@taps.size - 1].list() }
}
