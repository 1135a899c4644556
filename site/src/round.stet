// A round holds the length steady. She climbs the routes of one trio, in an order that she can't
// predict. A trial's pair is a round too, with just the tidy route and the suspect's twin.
import json { Json }
import random { Rng }
import ./climb { Climb, Direction, Taps }
import ./pace { Pace }
import ./setter
import ./shape { Shape }
import ./trio { Kind, Length, Trio }

// Only a pair has a suspect.
pub data Stage { direction: Direction, length: Length, suspect: Shape? = none }

// Long leaps are only tried on the way up, which keeps an outing short.
pub fn kinds_for(direction: Direction) -> List<Kind> {
  claim result.has(:tidy) and result.has(:tangled) and result.has(:leaping) == (direction == :up)

  match direction {
    :up => [:tidy, :tangled, :leaping]
    :down => [:tidy, :tangled]
  }
}

fn kinds_in(direction: Direction, suspect: Shape?) -> List<Kind> {
  if suspect is some(shape) { [:tidy, shape.twin] } else { kinds_for(direction) }
}

pub type Round {
  pub readonly direction: Direction,
  pub readonly routes: Trio,
  pub readonly order: List<Kind>,
  pub readonly answers: List<Taps> = [],
  pub readonly suspect: Shape? = none,

  // Its routes are compared, so they share a pace. That's settled as the first is shown.
  pub readonly pace: Pace = :steady,
}
  claim @order.size == kinds_in(@direction, @suspect).size and @answers.size <= @order.size
  claim every kind in kinds_in(@direction, @suspect) { @order.has(kind) }

// A Steady round is saved without its pace, so a tab with the page from before paces can read it.
pub Round is Json { omits_defaults = true }

pub fn Round.new(stage: Stage, earlier: [Round], edit rng: Rng) -> Round {
  claim result.stage() == stage and not result.is_complete()
  claim every kind: Kind { result.climb(kind) is none }
  claim result.routes.is_even_overall()
  claim every other in earlier { result.routes.is_apart_from(other.routes) }

  var order = kinds_in(stage.direction, stage.suspect)
  rng.shuffle(edit order)
  routes = setter.set_trio(stage.length, edit rng, seen: earlier.map(other => other.routes))
  Round { direction: stage.direction, routes, order, suspect: stage.suspect }
}

pub fn Round.stage(self) -> Stage {
  Stage { direction: @direction, length: @routes.length(), suspect: @suspect }
}

// The kinds of route that she climbs, starting with the tidy one.
pub fn Round.kinds(self) -> List<Kind> { kinds_in(@direction, @suspect) }

pub fn Round.is_complete(self) -> Bool { @answers.size == @order.size }

pub fn Round.next_kind(self) -> Kind? { try @order.get(@answers.size) }

pub fn Round.next_climb(self) -> Climb? {
  claim (result is none) == @is_complete()

  // It's a route of this round that she hasn't had yet, with nothing tapped.
  claim if result is some(climb) {
    @next_kind() is some(kind)
      and @climb(kind) is none
      and climb == Climb { route: @routes.route(kind), direction: @direction, taps: [] }
  }

  Climb { route: @routes.route(try @next_kind()), direction: @direction }
}

// The round as its next route is to be shown, if this is the pace that she has chosen.
pub fn Round.paced(self, chosen: Pace) -> Round {
  claim result == Round { ..self, pace: if @answers.is_empty() { chosen } else { @pace } }

  if @answers.is_empty() { Round { ..self, pace: chosen } } else { self }
}

pub fn Round.record(edit self, take taps: Taps) {
  require not @is_complete()
  claim @stage() == old @stage()
  claim @is_complete() == (old @answers.size + 1 == old @order.size)
  claim has_gained(self, old self, taps)
  claim if old @next_climb() is some(shown) {
    @has_fall() == (old @has_fall() or taps != shown.wanted())
  }

  @answers.push(taps)
}

// Whether `later` is `earlier` with just one more climb: the one that was due, with these taps.
pub spec fn has_gained(later: Round, earlier: Round, taps: Taps) -> Bool {
  later.routes == earlier.routes
    and later.direction == earlier.direction
    and later.suspect == earlier.suspect
    and later.order == earlier.order
    and later.pace == earlier.pace
    and earlier.next_kind() is some(due)
    and earlier.next_climb() is some(shown)
    and later.climb(due) == Climb { ..shown, taps }
    and every kind: Kind { kind == due or later.climb(kind) == earlier.climb(kind) }
}

// Her try at this kind of route, if she has had it.
pub fn Round.climb(self, kind: Kind) -> Climb? {
  claim if result is some(climb) {
    climb.route == @routes.route(kind) and climb.direction == @direction
  }

  // An answer belongs to the route that had its place in the order.
  claim every at, taps in @answers {
    if @order[at] == kind { result?.taps == taps }
  }

  claim (result is not none) == @order[..@answers.size].has(kind)
  claim if @is_complete() { (result is not none) == @kinds().has(kind) }

  taps = try @answers.get(try @order.find(kind))
  Climb { route: @routes.route(kind), direction: @direction, taps }
}

pub fn Round.is_clean(self, kind: Kind) -> Bool {
  claim result == (@climb(kind) is some(climb) and climb.taps == climb.wanted())

  @climb(kind) is some(climb) and climb.is_clean()
}

pub fn Round.has_clean_climb(self) -> Bool {
  claim result == (@is_clean(:tidy) or @is_clean(:tangled) or @is_clean(:leaping))

  Kind.all.any(kind => @is_clean(kind))
}

pub fn Round.has_fall(self) -> Bool {
  claim result == any kind: Kind { @climb(kind) is some(climb) and climb.taps != climb.wanted() }

  Kind.all.any(kind => @climb(kind) is not none and not @is_clean(kind))
}

// The pace of all these rounds, unless they differ.
pub fn shared_pace(rounds: [Round]) -> Pace? {
  claim every pace: Pace {
    (result == pace) == (not rounds.is_empty() and every round in rounds { round.pace == pace })
  }

  first = try rounds.first()
  if rounds.all(round => round.pace == first.pace) { first.pace } else { none }
}
