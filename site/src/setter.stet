// Sets routes by trial and error. The walks here only propose, and `Trio.of` decides.
import random { Rng }
import ./cliff { Ledge }
import ./route { Route, long_leap }
import ./trio { Kind, Length, Trio }

// Some tangled routes have no twins, so after this many walks the search begins again.
const patience = 200

// A leaping walk is this many times likelier to take a long leap than a short hop.
const appetite_for_leaps = 5.0

// A hop keeps this far from the route's other ledges. Any closer, and nobody could see whether the
// path crossed itself there.
const clearance = 28

// It uses none of the routes in `seen`, since a familiar route would make an unfair twin.
pub fn set_trio(length: Length, edit rng: Rng, seen: [Trio] = []) -> Trio {
  claim result.length() == length and result.is_even_overall()
  claim every other in seen { result.is_apart_from(other) }

  loop {
    found = try_trio(length, edit rng) else continue
    if found.length() == length and not seen.any(other => found.shares_route(other)) {
      return found
    }
  }
}

fn try_trio(length: Length, edit rng: Rng) -> Trio? {
  claim if result is some(found) { found.is_even_overall() }

  tangled = try search(:tangled, length, edit rng, route => trio.is_tangled_enough(route))
  tidy = try search(:tidy, length, edit rng, route => trio.is_tidy_twin(route, tangled))
  leaping = try search(:leaping, length, edit rng, route => trio.is_leaping_twin(route, tidy))
  Trio.of(tidy, tangled, leaping)
}

// An easy route of three ledges, for learning the controls.
pub fn set_practice(edit rng: Rng) -> Route {
  loop {
    if walk(:tidy, 3, edit rng) is some(route) { return route }
  }
}

fn search(kind: Kind, length: Length, edit rng: Rng, is_wanted: fn(Route) -> Bool) -> Route? {
  for _ in 0..patience {
    if walk(kind, length, edit rng) is some(route) and is_wanted(route) { return route }
  }

  none
}

// Wanders up the cliff at random. It gives none if it gets stuck.
fn walk(kind: Kind, length: Int, edit rng: Rng) -> Route? {
  var ledges = [Ledge(rng.below(cliff.ledges_per_tier))].list()
  while ledges.size < length {
    is_last = ledges.size == length - 1
    weights = cliff.ledges.map(next => {
      if is_last and cliff.tier(next) != cliff.top_tier { 0.0 } else { appeal(kind, ledges, next) }
    })

    ledges.push(Ledge(try rng.weighted(weights)))
  }

  Route.of(ledges)
}

// How likely a walk is to go on to `next`, where 0 rules it out.
fn appeal(kind: Kind, so_far: [Ledge], next: Ledge) -> F64 {
  if so_far.has(next) { return 0.0 }
  hop = cliff.line_between(so_far[so_far.size - 1], next)
  if hop.length() >= long_leap and kind != :leaping { return 0.0 }

  for at in 1..so_far.size {
    earlier = cliff.line_between(so_far[at - 1], so_far[at])
    if hop.crosses(earlier) and kind != :tangled { return 0.0 }
    if hop.passes_within(clearance, earlier.from) or earlier.passes_within(clearance, hop.to) {
      return 0.0
    }
  }

  if hop.length() >= long_leap { appetite_for_leaps } else { 1.0 }
}
