// Points and straight lines on the cliff, in the picture's units. y grows downward.

pub type Coordinate = Int where 0 <= it <= 1000
pub data Point { x: Coordinate, y: Coordinate }
pub data Line { from: Point, to: Point }

// The length, rounded down to a whole unit.
pub fn Line.length(self) -> Int {
  (across, down) = (@to.x - @from.x, @to.y - @from.y)
  (across * across + down * down).isqrt()
}

// Whether each line passes right through the other. Lines that only share an end don't cross.
pub fn Line.crosses(self, other: Line) -> Bool {
  @separates(other.from, other.to) and other.separates(@from, @to)
}

fn Line.separates(self, a: Point, b: Point) -> Bool { @side_of(a) * @side_of(b) < 0 }

// This is 1 on one side of the line, -1 on the other, and 0 in line with it.
fn Line.side_of(self, point: Point) -> Int {
  ((@to.x - @from.x) * (point.y - @from.y) - (@to.y - @from.y) * (point.x - @from.x)).sign()
}
