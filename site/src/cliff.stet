// Where the ledges are. They're in four uneven tiers, numbered from the bottom left.
import ./geometry { Line, Point }

pub const width = 640
pub const height = 820
pub const units_per_meter = 50

pub const ledges_per_tier = 4
pub const top_tier = 3
pub const ledge_count = 16

pub type Ledge = Int where 0 <= it < ledge_count

pub const meadow = Point { x: 320, y: 790 }
pub const summit = Point { x: 320, y: 118 }

// The lowest tier sags and the highest arches, so that a hop from the meadow or to the summit never
// crosses the rest of a route.
const positions = [
  Point { x: 78, y: 640 },
  Point { x: 232, y: 688 },
  Point { x: 402, y: 680 },
  Point { x: 562, y: 630 },
  Point { x: 122, y: 506 },
  Point { x: 274, y: 556 },
  Point { x: 420, y: 528 },
  Point { x: 566, y: 486 },
  Point { x: 74, y: 384 },
  Point { x: 228, y: 408 },
  Point { x: 366, y: 378 },
  Point { x: 512, y: 374 },
  Point { x: 112, y: 270 },
  Point { x: 252, y: 246 },
  Point { x: 396, y: 236 },
  Point { x: 536, y: 264 },
]

pub const ledges: List<Ledge> = List.filled_by(ledge_count, index => Ledge(index))

pub fn position(ledge: Ledge) -> Point { positions[ledge] }

pub fn tier(ledge: Ledge) -> Int { ledge / ledges_per_tier }

pub fn line_between(from: Ledge, to: Ledge) -> Line {
  Line { from: position(from), to: position(to) }
}
