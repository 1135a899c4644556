// A round holds the length steady. She climbs the routes of one trio, in an order that she can't
// predict.
import json { Json }
import random { Rng }
import ./climb { Climb, Direction, Taps }
import ./setter
import ./trio { Kind, Length, Trio }

pub data Stage { direction: Direction, length: Length }

// Long leaps are only tried on the way up, which keeps an outing short.
pub fn kinds_for(direction: Direction) -> List<Kind> {
  match direction {
    :up => [:tidy, :tangled, :leaping]
    :down => [:tidy, :tangled]
  }
}

pub type Round {
  pub readonly direction: Direction,
  pub readonly routes: Trio,
  pub readonly order: List<Kind>,
  pub readonly answers: List<Taps> = [],
}
  claim @order.size == kinds_for(@direction).size and @answers.size <= @order.size
  claim every kind in kinds_for(@direction) { @order.has(kind) }

pub Round is Json

pub fn Round.new(stage: Stage, edit rng: Rng) -> Round {
  claim result.stage() == stage and not result.is_complete()

  var order = kinds_for(stage.direction)
  rng.shuffle(edit order)
  Round { direction: stage.direction, routes: setter.set_trio(stage.length, edit rng), order }
}

pub fn Round.stage(self) -> Stage { Stage { direction: @direction, length: @routes.length() } }

pub fn Round.is_complete(self) -> Bool { @answers.size == @order.size }

pub fn Round.next_kind(self) -> Kind? { try @order.get(@answers.size) }

pub fn Round.next_climb(self) -> Climb? {
  Climb { route: @routes.route(try @next_kind()), direction: @direction }
}

pub fn Round.record(edit self, take taps: Taps) {
  require not @is_complete()
  claim @stage() == old @stage()

  @answers.push(taps)
}

// Her try at this kind of route, if she has had it.
pub fn Round.climb(self, kind: Kind) -> Climb? {
  taps = try @answers.get(try @order.find(kind))
  Climb { route: @routes.route(kind), direction: @direction, taps }
}

pub fn Round.is_clean(self, kind: Kind) -> Bool { @climb(kind) is some(climb) and climb.is_clean() }

pub fn Round.has_clean_climb(self) -> Bool { Kind.all.any(kind => @is_clean(kind)) }
