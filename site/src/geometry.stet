// Points and straight lines on the cliff, in the picture's units. y grows downward.

pub type Coordinate = Int where 0 <= it <= 1000
pub data Point { x: Coordinate, y: Coordinate }
pub data Line { from: Point, to: Point }

// The length, rounded down to a whole unit.
pub fn Line.length(self) -> Int {
  spec squared = (@to.x - @from.x) * (@to.x - @from.x) + (@to.y - @from.y) * (@to.y - @from.y)
  claim result >= 0 and result * result <= squared < (result + 1) * (result + 1)

  (across, down) = (@to.x - @from.x, @to.y - @from.y)
  (across * across + down * down).isqrt()
}

// Whether each line passes right through the other. Lines that only share an end don't cross.
pub fn Line.crosses(self, other: Line) -> Bool {
  claim if @to == other.from or @from == other.to or self == other { not result }

  @separates(other.from, other.to) and other.separates(@from, @to)
}

// Whether the line goes by the point, between its own ends, at less than this distance.
pub fn Line.passes_within(self, distance: Int, point: Point) -> Bool {
  (across, down) = (@to.x - @from.x, @to.y - @from.y)
  along = across * (point.x - @from.x) + down * (point.y - @from.y)
  0 < along < across * across + down * down and @offset_of(point).abs() < distance * @length()
}

fn Line.separates(self, a: Point, b: Point) -> Bool {
  @offset_of(a).sign() * @offset_of(b).sign() < 0
}

// How far the point is to one side of the line, times the line's length. The other side is
// negative.
fn Line.offset_of(self, point: Point) -> Int {
  (@to.x - @from.x) * (point.y - @from.y) - (@to.y - @from.y) * (point.x - @from.x)
}
