import ./helpers/samples { play }

fn lengths(outing: Outing, direction: Direction) -> List<Length> {
  outing.rounds.filter(round => round.direction == direction).map(round => round.routes.length())
}

test "a perfect climber goes to the longest routes, up and then down" {
  outing = play((_, _) => 0)

  expect lengths(outing, :up) == [4, 5, 6, 7, 8, 9, 10]
  expect lengths(outing, :down) == [4, 5, 6, 7, 8, 9, 10]
  expect outing.span(:tangled, :down) == 10
}

test "a climber who always falls has one round each way, and no span" {
  outing = play((_, _) => 1)

  expect lengths(outing, :up) == [4] and lengths(outing, :down) == [4]
  expect outing.span(:tidy, :up) is none
}

test "each kind of route has its own span in each direction" {
  outing = play((kind, stage) => {
    limit = match (kind, stage.direction) {
      (:tidy, :up) => 8
      (:tangled, :up) => 5
      (:leaping, _) => 7
      (:tidy, :down) => 4
      (:tangled, :down) => 6
    }

    if stage.length > limit { 1 } else { 0 }
  })

  expect lengths(outing, :up) == [4, 5, 6, 7, 8, 9] and lengths(outing, :down) == [4, 5, 6, 7]
  expect Kind.all.map(kind => outing.span(kind, :up)) == [8, 5, 7]
  expect Kind.all.map(kind => outing.span(kind, :down)) == [4, 6, none]
}

test "she turns around after the longest routes, even if she then falls at once" {
  outing = play((_, stage) => if stage.direction == :up { 0 } else { 1 })

  expect lengths(outing, :up) == [4, 5, 6, 7, 8, 9, 10] and lengths(outing, :down) == [4]
}

test "an early slip doesn't cap a span" {
  outing = play((kind, stage) => if stage.length > 6 or (kind == :tidy and stage.length == 4) {
    1
  } else {
    0
  })

  expect outing.span(:tidy, :up) == 6
}

test "any kind of route may come first in a round" {
  firsts = List.filled_by(20, seed => play((_, _) => 1, seed: seed).rounds[0].order[0])

  expect Kind.all.all(kind => firsts.has(kind))
}

test "stopping early leaves out a round that isn't complete" {
  var rng = random.new(1)
  var outing = Outing(edit rng)
  first = outing.underway?.next_climb() else panic("a new outing has a route")
  outing.record(first.wanted(), edit rng)
  outing.stop_early()

  expect outing.is_over() and not outing.has_tried(:up)
}

test "the way down doesn't repeat the way up" {
  outing = play((_, _) => 1, seed: each(0..40))
  (up, down) = (outing.rounds[0].routes, outing.rounds[1].routes)

  expect up.tidy != down.tidy and up.tangled != down.tangled
}
