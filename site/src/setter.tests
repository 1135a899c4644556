test "a trio of any length is soon found" (seed: u32) {
  length = Length(each(trio.shortest..=trio.longest))
  var rng = random.new(seed)

  expect 60.any_below(_ => try_trio(length, edit rng)?.length() == length)
}

test "routes vary, even at the shortest length" {
  var rng = random.new(7)
  trios = List.filled_by(100, _ => set_trio(4, edit rng))

  for kind in Kind.all {
    expect Set.of(trios.map(found => found.route(kind).ledges)).size >= 8
  }
}

// A new round avoids at most two others of its length. Their six routes can't be in all seven of
// these, so the search always has something to find.
test "there are seven trios of each length that have no route in common" {
  length = Length(each(trio.shortest..=trio.longest))
  var rng = random.new(1)
  var found = List<Trio>()
  for _ in 0..7 { found.push(set_trio(length, edit rng, seen: found)) }

  expect Set.of(found.flat_map(it => Kind.all.map(kind => it.route(kind).ledges))).size == 21
}

test "the shortest routes are soon found, whichever two rounds they have to avoid" (seed: u32) {
  var rng = random.new(seed)
  first = set_trio(4, edit rng)
  seen = [first, set_trio(4, edit rng, seen: [first])]

  expect 100.any_below(_ => {
    try_trio(4, edit rng) is some(found) and not seen.any(other => found.shares_route(other))
  })
}

test "longer tangled routes cross more often" {
  (length, fewest) = each((4, 1), (6, 2), (8, 3), (10, 4))
  var rng = random.new(each(0..5))

  expect set_trio(Length(length), edit rng).tangled.crossings() >= fewest
}

test "a practice route has three ledges" (seed: u32) {
  var rng = random.new(seed)

  expect set_practice(edit rng).size() == 3
}

test "no hop brushes past another ledge of its route" (seed: u32) {
  var rng = random.new(seed)
  route = set_trio(7, edit rng).route(each(Kind.all))

  for hop in route.hops() {
    expect not route.ledges.any(ledge => hop.passes_within(28, cliff.position(ledge)))
  }
}

data Measures { distance: F64 = 0.0, crossings: Int = 0, leaps: Int = 0, dips: Int = 0 }

// Measures a route from its ledges' positions alone, with none of the code that matched it.
fn measure(route: Route) -> Measures {
  stops = route.ledges.map(it => (F64(cliff.position(it).x), F64(cliff.position(it).y)))
  var found = Measures {}
  for at in 1..stops.size {
    ((x, y), (next_x, next_y)) = (stops[at - 1], stops[at])
    (across, down) = (next_x - x, next_y - y)
    found.distance += across.hypot(down)
    if across.hypot(down) / 50.0 >= 7.0 { found.leaps += 1 }
    if route.ledges[at] / 4 < route.ledges[at - 1] / 4 { found.dips += 1 }

    // This solves for where the hop meets each earlier one, apart from the one that it starts from.
    for earlier in 1..at - 1 {
      ((from_x, from_y), (to_x, to_y)) = (stops[earlier - 1], stops[earlier])
      determinant = across * (to_y - from_y) - down * (to_x - from_x)
      along_this = ((from_x - x) * (to_y - from_y) - (from_y - y) * (to_x - from_x)) / determinant
      along_that = ((from_x - x) * down - (from_y - y) * across) / determinant
      if 0.0 < along_this < 1.0 and 0.0 < along_that < 1.0 { found.crossings += 1 }
    }
  }

  found
}

test "the measures that routes are matched by are the true ones" (seed: u32) {
  var rng = random.new(seed)
  routes = set_trio(Length(each(trio.shortest..=trio.longest)), edit rng)
  for kind in Kind.all {
    route = routes.route(kind)
    found = measure(route)
    expect (route.crossings(), route.long_leaps(), route.dips())
      == (found.crossings, found.leaps, found.dips)

    // Each hop is rounded down to a whole unit.
    expect 0.0 <= found.distance - F64(route.distance()) < F64(route.hop_count())
  }
}

// Follows the ibex from the meadow to the summit, with none of the code that matched its route.
fn distance_traveled(route: Route) -> F64 {
  stops = [cliff.meadow] + route.ledges.map(it => cliff.position(it)) + [cliff.summit]
  List
    .filled_by(stops.size - 1, at => {
      F64(stops[at + 1].x - stops[at].x).hypot(F64(stops[at + 1].y - stops[at].y))
    })
    .sum()
}

test "the ibex travels about as far on a tangled route as on its twin" (seed: u32) {
  var rng = random.new(seed)
  routes = set_trio(Length(each(trio.shortest..=trio.longest)), edit rng)
  (tidy, tangled) = (distance_traveled(routes.tidy), distance_traveled(routes.tangled))

  // The match is made on hops that are each rounded down to a whole unit.
  expect max(tidy, tangled) - F64(routes.length() + 1) <= 1.05 * min(tidy, tangled)
}

// A trial's new pair avoids at most twenty others, whose sixty routes can't be in all of these.
test "there are 61 trios with no route in common, of each length that a trial uses" {
  length = Length(each(5..=trio.longest))
  var rng = random.new(1)
  var found = List<Trio>()
  for _ in 0..61 { found.push(set_trio(length, edit rng, seen: found)) }

  expect Set.of(found.flat_map(it => Kind.all.map(kind => it.route(kind).ledges))).size == 183
}
