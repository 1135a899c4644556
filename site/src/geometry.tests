fn line(x1: Coordinate, y1: Coordinate, x2: Coordinate, y2: Coordinate) -> Line {
  Line { from: Point { x: x1, y: y1 }, to: Point { x: x2, y: y2 } }
}

expect line(10, 50, 40, 10).length() == 50
expect line(0, 0, 10, 10).length() == 14

expect line(0, 0, 10, 10).crosses(line(0, 10, 10, 0))
expect not line(0, 0, 10, 10).crosses(line(10, 10, 20, 0))
expect not line(0, 0, 10, 0).crosses(line(0, 5, 10, 5))

// These would cross if the second went on further.
expect not line(0, 0, 10, 10).crosses(line(0, 10, 4, 6))

expect line(0, 50, 100, 50).passes_within(10, Point { x: 30, y: 41 })
expect not line(0, 50, 100, 50).passes_within(10, Point { x: 30, y: 60 })
expect not line(0, 50, 100, 50).passes_within(10, Point { x: 100, y: 50 })

test "lines cross where solving for their meeting point says so" (first: Line, second: Line) {
  (ax, ay) = (F64(first.to.x - first.from.x), F64(first.to.y - first.from.y))
  (bx, by) = (F64(second.to.x - second.from.x), F64(second.to.y - second.from.y))
  (gap_x, gap_y) = (F64(second.from.x - first.from.x), F64(second.from.y - first.from.y))
  determinant = ax * by - ay * bx
  meets = determinant != 0.0
    and 0.0 < (gap_x * by - gap_y * bx) / determinant < 1.0
    and 0.0 < (gap_x * ay - gap_y * ax) / determinant < 1.0

  expect first.crosses(second) == meets
}
