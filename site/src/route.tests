import ./helpers/samples { route_over }

test "a route starts low, ends high and uses no ledge twice" {
  expect Route.of([0, 5, 13]) is not none
  expect Route.of([]) is none
  expect Route.of([4, 9, 13]) is none
  expect Route.of([0, 5, 9]) is none
  expect Route.of([0, 5, 9, 5, 13]) is none
}

test "a route straight up has no crossings, dips or leaps" {
  route = route_over([0, 4, 8, 12])
  expect route.hop_count() == 3
  expect route.distance() == 141 + 131 + 120
  expect (route.crossings(), route.dips(), route.long_leaps()) == (0, 0, 0)
}

test "each crossing counts once" {
  expect route_over([1, 10, 6, 13]).crossings() == 1
  expect route_over([1, 10, 11, 6, 9, 14]).crossings() == 1
  expect route_over([1, 10, 6, 9, 11, 14]).crossings() == 3
}

test "a hop along a tier is no dip, even if it loses a little height" {
  expect route_over([0, 1, 9, 5, 13]).dips() == 1
}

test "a long leap is at least seven meters" {
  // These hops are 6.8, 5.8 and 7.0 meters long.
  expect route_over([1, 10, 8, 14]).long_leaps() == 1
}

test "hops from the meadow and to the summit cross no hop between ledges" {
  (from, to, end) = (each(cliff.ledges), each(cliff.ledges), each(cliff.ledges))
  hop = cliff.line_between(from, to)
  if cliff.tier(end) == 0 {
    expect not hop.crosses(Line { from: cliff.meadow, to: cliff.position(end) })
  }

  if cliff.tier(end) == cliff.top_tier {
    expect not hop.crosses(Line { from: cliff.position(end), to: cliff.summit })
  }
}
