// Tells a finger's tap from a swipe or a pinch, however many fingers are down.
import ./cliff { Ledge }

// A finger that strays further than this, in pixels of the screen, is swiping or pinching. It's
// what Chromium allows a click.
const most_wobble = 15.0

pub data Spot { x: F64, y: F64 }

// A finger on a ledge. `starts` has where each finger was as this one landed, or landed since.
data Press { finger: Int, ledge: Ledge, starts: Map<Int, Spot> }

pub type Hand { last_seen: Map<Int, Spot> = Map(), presses: List<Press> = [] }

pub fn Hand.new() -> Hand { Hand {} }

pub fn Hand.land(edit self, finger: Int, at: Spot, on_ledge: Ledge?) {
  // The browser may have given this number to an earlier finger, whose touch was called off.
  @presses.retain(press => press.finger != finger)

  @last_seen[finger] = at
  for edit press in @presses { press.starts[finger] = at }
  if on_ledge is some(ledge) { @presses.push(Press { finger, ledge, starts: @last_seen }) }
}

// One finger of a pinch may keep still, so a finger that strays spoils every press that's held.
pub fn Hand.move(edit self, finger: Int, to: Spot) {
  @last_seen[finger] = to
  for edit press in @presses { _ = press.starts.get_or_insert(finger, to) }
  @presses.retain(press => not (press.starts.get(finger) is some(from) and is_far(from, to)))
}

fn is_far(from: Spot, to: Spot) -> Bool { (to.x - from.x).hypot(to.y - from.y) > most_wobble }

// Gives the ledge that this finger has tapped. It may have rolled off that, but not onto another.
pub fn Hand.lift(edit self, finger: Int, at: Spot, on_ledge: Ledge?) -> Ledge? {
  @move(finger, at)
  press = @presses.remove(try @presses.find_where(it => it.finger == finger))
  if on_ledge is none or on_ledge == press.ledge { press.ledge } else { none }
}
