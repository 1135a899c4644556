// Three routes that are fair to compare. The tangled one and the leaping one each differ from the
// tidy one in a single way.
import json { Json }
import ./route { Route }

// A route needs four ledges to cross itself.
pub const shortest = 4
pub const longest = 10

// How many ledges a route has.
pub type Length = Int where shortest <= it <= longest

pub table Kind | label: Str {
  tidy         | "Tidy"
  tangled      | "Tangled"
  leaping      | "Leaping"
}

pub Kind is Json

pub type Trio { pub readonly tidy: Route, pub readonly tangled: Route, pub readonly leaping: Route }
  claim shortest <= @tidy.size() <= longest
  claim @tangled.hop_count() == @tidy.hop_count() and @leaping.hop_count() == @tidy.hop_count()
  claim @tidy.crossings() == 0 and @tangled.crossings() >= 1 and @leaping.crossings() == 0
  claim @tidy.long_leaps() == 0 and @tangled.long_leaps() == 0 and @leaping.long_leaps() >= 2
  claim @tangled.dips() == @tidy.dips() and @leaping.dips() == @tidy.dips()
  // The tidy and tangled distances are within 5% of each other, whichever is the longer.
  claim 100 * @tangled.distance() <= 105 * @tidy.distance()
  claim 100 * @tidy.distance() <= 105 * @tangled.distance()
  claim 100 * @leaping.distance() >= 115 * @tidy.distance()

pub Trio is Json

// Whether the tidy and tangled routes are also within 5% from the meadow to the summit. The type's
// claims are tested on loading, so this isn't one: logbooks may have trios that don't meet it.
pub spec fn Trio.is_even_overall(self) -> Bool {
  100 * @tangled.total_distance() <= 105 * @tidy.total_distance()
    and 100 * @tidy.total_distance() <= 105 * @tangled.total_distance()
}

// Whether no route of one trio is a route of the other.
pub spec fn Trio.is_apart_from(self, other: Trio) -> Bool {
  every kind: Kind {
    every other_kind: Kind { @route(kind).ledges != other.route(other_kind).ledges }
  }
}

pub fn Trio.of(take tidy: Route, take tangled: Route, take leaping: Route) -> Trio? {
  claim if result is some(trio) {
    trio.tidy == tidy and trio.tangled == tangled and trio.leaping == leaping
  }

  claim if result is some(trio) { trio.is_even_overall() }

  is_fair = shortest <= tidy.size() <= longest
    and is_tangled_enough(tangled)
    and is_tidy_twin(tidy, tangled)
    and is_leaping_twin(leaping, tidy)

  if is_fair { Trio { tidy, tangled, leaping } } else { none }
}

// Longer routes cross more often, from once with four ledges to four times with ten.
pub fn is_tangled_enough(route: Route) -> Bool {
  route.long_leaps() == 0 and route.crossings() >= max(1, route.size() / 2 - 1)
}

pub fn is_tidy_twin(route: Route, tangled: Route) -> Bool {
  is_untangled_match(route, tangled)
    and route.long_leaps() == 0
    and are_similar(route.distance(), tangled.distance())
    and are_similar(route.total_distance(), tangled.total_distance())
}

fn are_similar(distance: Int, other: Int) -> Bool {
  20 * (distance - other).abs() <= min(distance, other)
}

pub fn is_leaping_twin(route: Route, tidy: Route) -> Bool {
  is_untangled_match(route, tidy)
    and route.long_leaps() >= max(2, route.size() / 3)
    and 20 * route.distance() >= 23 * tidy.distance()
}

fn is_untangled_match(route: Route, other: Route) -> Bool {
  route.size() == other.size() and route.dips() == other.dips() and route.crossings() == 0
}

// A route can only ever be of one kind, so each is compared with its own.
pub fn Trio.shares_route(self, other: Trio) -> Bool {
  claim result == not @is_apart_from(other)

  @tidy == other.tidy or @tangled == other.tangled or @leaping == other.leaping
}

pub fn Trio.length(self) -> Length { @tidy.size() }

pub fn Trio.route(self, kind: Kind) -> Route {
  // Each kind's route is what its name says, and as long as the others.
  claim (result.crossings() > 0) == (kind == :tangled)
  claim (result.long_leaps() > 0) == (kind == :leaping)
  claim result.size() == @length()
  claim result == [@tidy, @tangled, @leaping][Int(kind)]

  match kind {
    :tidy => @tidy
    :tangled => @tangled
    :leaping => @leaping
  }
}
