test "a trio of any length is soon found" (seed: u32) {
  length = Length(each(trio.shortest..=trio.longest))
  var rng = random.new(seed)

  expect 60.any_below(_ => try_trio(length, edit rng)?.length() == length)
}

test "routes vary, even at the shortest length" {
  var rng = random.new(7)
  trios = List.filled_by(100, _ => set_trio(4, edit rng))

  for kind in Kind.all {
    expect Set.of(trios.map(found => found.route(kind).ledges)).size >= 8
  }
}

test "longer tangled routes cross more often" {
  (length, fewest) = each((4, 1), (6, 2), (8, 3), (10, 4))
  var rng = random.new(each(0..5))

  expect set_trio(Length(length), edit rng).tangled.crossings() >= fewest
}

test "a practice route has three ledges" (seed: u32) {
  var rng = random.new(seed)

  expect set_practice(edit rng).size() == 3
}

test "no hop brushes past another ledge of its route" (seed: u32) {
  var rng = random.new(seed)
  route = set_trio(7, edit rng).route(each(Kind.all))

  for hop in route.hops() {
    expect not route.ledges.any(ledge => hop.passes_within(28, cliff.position(ledge)))
  }
}
