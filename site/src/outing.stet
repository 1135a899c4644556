// An outing is a series of rounds going up, and then another going down. In each, the routes grow
// by a ledge for as long as she manages at least one route of a round.
import json { Json }
import random { Rng }
import ./climb { Direction, Taps }
import ./pace { Pace }
import ./round { Round, Stage, has_gained }
import ./trio { Kind, Length, longest, shortest }

// Only whole rounds are scored, so every route that counts has its twin counted too.
pub type Outing {
  pub readonly rounds: List<Round> = [],
  pub readonly underway: Round?,
  has_fall_in_dropped_round: Bool = false,
}
  claim every round in @rounds { round.is_complete() and round.suspect is none }
  claim if @underway is some(round) {
    not round.is_complete() and round.stage() == next_stage(@rounds)
  }

pub Outing is Json

pub fn Outing.new(edit rng: Rng) -> Outing {
  claim result.rounds.is_empty() and result.underway is some(round) and round.answers.is_empty()
  claim not result.has_fallen()

  Outing { underway: next_round([], edit rng) }
}

pub fn Outing.is_over(self) -> Bool { @underway is none }

pub fn Outing.offer_pace(edit self, chosen: Pace) {
  claim @rounds == old @rounds and @has_fallen() == old @has_fallen()
  claim @underway == old @underway?.paced(chosen)

  @underway = @underway?.paced(chosen)
}

// Takes her answer to the next route, and sets a new round if that one is complete.
pub fn Outing.record(edit self, take taps: Taps, edit rng: Rng) {
  claim @rounds.starts_with(old @rounds)
  claim if @is_over() and not old @is_over() { next_stage(@rounds) is none }
  claim if is_in_order(old @rounds) { is_in_order(@rounds) }

  // An outing never ends by itself until she has finished a round going down.
  claim if @is_over() and not old @is_over() { @has_tried(:down) }

  // The answer is kept as it was given, against the route that was due, and no other is touched.
  claim if old @underway is some(earlier) {
    if earlier.answers.size + 1 == earlier.order.size {
      @rounds.size == old @rounds.size + 1 and has_gained(@rounds[old @rounds.size], earlier, taps)
    } else {
      @rounds == old @rounds and @underway is some(later) and has_gained(later, earlier, taps)
    }
  } else {
    identical(self, old self)
  }

  // A wrong answer is a fall, and nothing else is.
  claim if old @underway is some(earlier) and earlier.next_climb() is some(shown) {
    @has_fallen() == (old @has_fallen() or taps != shown.wanted())
  }

  // A new round starts with no answers.
  claim if @rounds.size > old @rounds.size and @underway is some(next) { next.answers.is_empty() }

  // And it shares no route with a finished one.
  claim if @rounds.size > old @rounds.size and @underway is some(next) {
    every finished in @rounds { next.routes.is_apart_from(finished.routes) }
  }

  var round = @underway else return
  round.record(taps)
  if round.is_complete() {
    @rounds.push(round)
    @underway = next_round(@rounds, edit rng)
  } else {
    @underway = round
  }
}

// Puts a new round in place of the one that's underway, whose answers aren't scored.
pub fn Outing.start_over(edit self, edit rng: Rng) {
  claim @rounds == old @rounds and @is_over() == old @is_over()
  claim if old @underway is some(replaced) {
    @underway is some(fresh)
      and fresh.stage() == replaced.stage()
      and fresh.answers.is_empty()
      and fresh.routes.is_apart_from(replaced.routes)
      and every finished in @rounds { fresh.routes.is_apart_from(finished.routes) }
  }

  // Starting over doesn't undo a fall.
  claim @has_fallen() == old @has_fallen()

  round = @underway else return
  if round.has_fall() { @has_fall_in_dropped_round = true }
  @underway = Round(round.stage(), @rounds + [round], edit rng)
}

pub fn Outing.stop_early(edit self) {
  claim @is_over() and @rounds == old @rounds

  // Giving up doesn't undo a fall.
  claim @has_fallen() == old @has_fallen()

  if @underway is some(round) and round.has_fall() { @has_fall_in_dropped_round = true }
  @underway = none
}

// Whether she has fallen from any route, even in a round that isn't scored.
pub fn Outing.has_fallen(self) -> Bool {
  @rounds.any(round => round.has_fall())
    or (@underway is some(current) and current.has_fall())
    or @has_fall_in_dropped_round
}

fn next_round(rounds: [Round], edit rng: Rng) -> Round? {
  Round(try next_stage(rounds), rounds, edit rng)
}

fn next_stage(rounds: [Round]) -> Stage? {
  claim if rounds.is_empty() { result == Stage { direction: :up, length: shortest } }

  // Going up always leads to going down, which starts again from the shortest routes.
  claim if rounds.last() is some(previous)
      and previous.direction == :up
      and is_last_one_way(previous) {
    result == Stage { direction: :down, length: shortest }
  }

  // Nothing but the end of the way down ends an outing.
  claim (result is none)
    == (rounds.last() is some(previous)
      and previous.direction == :down
      and is_last_one_way(previous))

  // Routes never grow by more than a ledge, or after she has fallen off every one of a round.
  claim if result is some(next) and next.length > shortest {
    rounds.last() is some(previous)
      and previous.has_clean_climb()
      and previous.direction == next.direction
      and previous.routes.length() == next.length - 1
  }

  // And when she has earned a longer route, she gets one.
  claim if rounds.last() is some(previous)
      and previous.has_clean_climb()
      and previous.routes.length() < longest {
    result is some(next) and next.length > previous.routes.length()
  }

  last = rounds.last() else return Stage { direction: :up, length: shortest }
  if last.has_clean_climb() and last.routes.length() < longest {
    return Stage { direction: last.direction, length: last.routes.length() + 1 }
  }

  match last.direction {
    :up => Stage { direction: :down, length: shortest }
    :down => none
  }
}

// Whether she fell from every route of the round, or its routes were as long as they get.
spec fn is_last_one_way(round: Round) -> Bool {
  not round.has_clean_climb() or round.routes.length() == longest
}

// This holds of a new outing's rounds, and `record` keeps it. It isn't a claim of the type, which
// would be tested on loading, and make old logbooks unreadable if the rule for lengthening changed.
spec fn is_in_order(rounds: [Round]) -> Bool {
  every at in 0..rounds.size { next_stage(rounds[..at]) == rounds[at].stage() }
}

// However she climbs, an outing is over within seven rounds each way, and has gone both ways.
pub proof fn turns_around_and_ends(rounds: [Round]) {
  require is_in_order(rounds)
  claim rounds.size <= 14
  claim if rounds.last() is some(last) {
    rounds[0].direction == :up
      and rounds.size <= last.routes.length() - 3 + (if last.direction == :down { 7 } else { 0 })
  }

  claim if next_stage(rounds) is none {
    every direction: Direction { rounds.any(round => round.direction == direction) }
  }

  if rounds.size > 0 { turns_around_and_ends(rounds[..rounds.size - 1]) }
}

pub fn Outing.has_tried(self, direction: Direction) -> Bool {
  claim result == any round in @rounds { round.direction == direction }

  @rounds.any(round => round.direction == direction)
}

// Her span is the most ledges that she followed without a mistake.
pub fn Outing.span(self, kind: Kind, direction: Direction) -> Length? {
  claim every round in @rounds {
    if round.direction == direction and round.is_clean(kind) {
      result is some(span) and span >= round.routes.length()
    }
  }

  claim if result is some(span) {
    any round in @rounds {
      round.stage() == Stage { direction, length: span } and round.is_clean(kind)
    }
  }

  clean = @rounds.filter(round => round.direction == direction and round.is_clean(kind))
  clean.max_by(round => round.routes.length())?.routes.length()
}
