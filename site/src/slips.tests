import ./climb { Direction, Taps }
import ./helpers/samples { route_over }

// Its second hop crosses its fourth, and its last is a long leap.
fn told(taps: Taps, direction: Direction = :up) -> List<Text> {
  describe(Climb { route: route_over([0, 1, 10, 6, 8, 15]), direction, taps })
}

expect told([0, 1, 10, 6, 8, 15]) == []
expect told([0, 10, 6, 8, 15]) == ["You skipped ledge 2."]
expect told([0, 1, 6, 8, 15]) == ["You skipped ledge 3, at a crossing."]
expect told([0, 1, 10, 8, 6, 15]) == ["You swapped ledges 4 and 5."]
expect told([0, 1, 10, 6, 8, 14]) == ["You took another ledge for 6, on a long leap."]

test "numbers follow the route, whatever she added or skipped earlier" {
  expect told([3, 0, 10, 6, 8, 15, 14])
    == ["You added a ledge before 1.", "You skipped ledge 2.", "You added a ledge after 6."]
}

test "going down, ledges are numbered from the top" {
  expect told([15, 6, 10, 1, 0], direction: :down) == ["You skipped ledge 2, on a long leap."]
}
