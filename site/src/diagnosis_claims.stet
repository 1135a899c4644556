// What the diagnosis has to mean, in terms of her climbs. Nothing here runs.
import ./alignment
import ./diagnosis { Comparison, Reach, Tally, contrast, diagnose }
import ./outing { Outing }
import ./round { Round }
import ./trio { Kind, shortest }

pub spec fn scored_rounds(outings: [Outing]) -> List<Round> {
  outings.flat_map(outing => outing.rounds)
}

// The mistakes in the best alignment of her answer with this route of the round.
spec fn mistakes_on(round: Round, kind: Kind) -> Int? {
  claim (result is none) == (round.climb(kind) is none)
  claim (result == 0) == round.is_clean(kind)

  climb = try round.climb(kind)
  alignment.cost(climb.steps())
}

spec fn has_both(round: Round, kind: Kind) -> Bool {
  round.climb(:tidy) is not none and round.climb(kind) is not none
}

// There's one comparison for each round in which she climbed both routes, and both figures come
// from that round.
pub spec fn are_twins(comparisons: [Comparison], rounds: [Round], kind: Kind) -> Bool {
  compared = rounds.filter(round => has_both(round, kind))
  comparisons.size == compared.size and every at in 0..comparisons.size {
    mistakes_on(compared[at], :tidy) == comparisons[at].tidy
      and mistakes_on(compared[at], kind) == comparisons[at].twin
  }
}

// Whether the tally has each of these rounds once, and a fall for each tidy route that wasn't
// clean.
pub spec fn is_tally_of(found: Tally, rounds: [Round]) -> Bool {
  found.climbs == rounds.size and found.falls == rounds.count(round => not round.is_clean(:tidy))
}

pub spec fn is_split_by_length(found: Reach, rounds: [Round]) -> Bool {
  is_tally_of(found.shorter, rounds.filter(round => round.routes.length() <= found.cut))
    and is_tally_of(found.longer, rounds.filter(round => round.routes.length() > found.cut))
}

// Whether over half of the outings that have a finished round have one that's at least this long.
pub spec fn most_reach(outings: [Outing], length: Int) -> Bool {
  2 * outings.count(outing => outing.rounds.any(round => round.routes.length() >= length))
    > outings.count(outing => not outing.rounds.is_empty())
}

// A few good days never set the bar. Unless it's as low as it goes, most of her outings have some
// of the longer routes.
pub proof fn judges_length_by_most_outings(outings: [Outing]) {
  spec cut = diagnose(outings).length.cut
  claim cut == shortest or most_reach(outings, cut + 1)
}

// Whatever its thresholds are, the conclusion never blames a shape that gave her no extra trouble.
pub proof fn blames_only_shapes_that_went_worse(outings: [Outing]) {
  spec rounds = scored_rounds(outings)
  spec found = diagnose(outings)
  claim if found.conclusion() is :crossings | :crossings_and_leaps {
    any round in rounds { went_worse(round, :tangled) }
  }

  claim if found.conclusion() is :leaps | :crossings_and_leaps {
    any round in rounds { went_worse(round, :leaping) }
  }

  prove found.crossings == contrast(rounds, :tangled) and found.leaps == contrast(rounds, :leaping)
}

pub spec fn went_worse(round: Round, kind: Kind) -> Bool {
  claim if result { round.has_fall() }

  mistakes_on(round, kind) is some(twin) and mistakes_on(round, :tidy) is some(tidy) and twin > tidy
}

// Nor does it blame length unless she fell from a tidy route that's longer than the shortest.
pub proof fn blames_length_only_after_a_fall(outings: [Outing]) {
  spec rounds = scored_rounds(outings)
  spec found = diagnose(outings)
  claim if found.conclusion() == :length or found.blames_length_too() {
    any round in rounds {
      round.routes.length() > shortest and not round.is_clean(:tidy)
    }
  }

  prove found.length.cut >= shortest
  prove if found.length.sign() is some(:hint | :clear) { found.length.longer.falls > 0 }
}

// She's told that nothing made her fall exactly when she finished a round, and never fell, even in
// a round that she gave up.
pub proof fn praises_only_clean_outings(outings: [Outing]) {
  spec rounds = scored_rounds(outings)
  claim (diagnose(outings).conclusion() == :nothing)
    == (not rounds.is_empty() and outings.all(outing => not outing.has_fallen()))

  // With no fall, nothing else can take the conclusion.
  if outings.all(outing => not outing.has_fallen()) {
    prove every round in rounds { round.is_complete() and not round.has_fall() }
    prove every round in rounds { round.is_clean(:tidy) }
    blames_only_shapes_that_went_worse(outings)
    blames_length_only_after_a_fall(outings)
  }
}
