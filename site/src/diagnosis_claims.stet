// What the diagnosis has to mean, in terms of her climbs. Nothing here runs.
import ./alignment
import ./diagnosis { Pair, Reach, Tally, diagnose }
import ./round { Round, kinds_for }
import ./trio { Kind, shortest }

// The mistakes in the best alignment of her answer with this route of the round.
spec fn mistakes_on(round: Round, kind: Kind) -> Int? {
  climb = try round.climb(kind)
  alignment.cost(climb.steps())
}

pub spec fn has_both(round: Round, kind: Kind) -> Bool {
  round.climb(:tidy) is not none and round.climb(kind) is not none
}

pub spec fn is_from(pair: Pair, round: Round, kind: Kind) -> Bool {
  mistakes_on(round, :tidy) == pair.tidy and mistakes_on(round, kind) == pair.twin
}

// There's one pair for each round in which she climbed both routes, and both figures come from it.
pub spec fn are_twins(pairs: [Pair], rounds: [Round], kind: Kind) -> Bool {
  pairs.map(pair => (some(pair.tidy), some(pair.twin)))
    == rounds
      .filter(round => has_both(round, kind))
      .map(round => (mistakes_on(round, :tidy), mistakes_on(round, kind)))
}

// Whether the tally has each of these rounds once, and a fall for each tidy route that wasn't
// clean.
pub spec fn is_tally_of(found: Tally, rounds: [Round]) -> Bool {
  found.climbs == rounds.size and found.falls == rounds.count(round => not round.is_clean(:tidy))
}

pub spec fn is_split_by_length(found: Reach, rounds: [Round]) -> Bool {
  is_tally_of(found.shorter, rounds.filter(round => round.routes.length() <= found.cut))
    and is_tally_of(found.longer, rounds.filter(round => round.routes.length() > found.cut))
}

// Whatever its thresholds are, the verdict never blames something that gave her no trouble.
pub proof fn blames_only_real_trouble(rounds: [Round]) {
  spec verdict = diagnose(rounds).verdict()
  claim if verdict is :crossings | :crossings_and_leaps {
    any round in rounds { went_worse(round, :tangled) }
  }

  claim if verdict is :leaps | :crossings_and_leaps {
    any round in rounds { went_worse(round, :leaping) }
  }

  claim if verdict == :length {
    any round in rounds {
      round.routes.length() > shortest and not round.is_clean(:tidy)
    }
  }
}

spec fn went_worse(round: Round, kind: Kind) -> Bool {
  mistakes_on(round, kind) is some(twin) and mistakes_on(round, :tidy) is some(tidy) and twin > tidy
}

// She's told that nothing made her fall exactly when she climbed, and never fell.
pub proof fn praises_only_clean_outings(rounds: [Round]) {
  require every round in rounds { round.is_complete() }

  spec found = diagnose(rounds)
  claim (found.verdict() == :nothing) == (not rounds.is_empty() and rounds.all(is_faultless))

  prove every round in rounds {
    has_both(round, :tangled) and is_faultless(round) == has_no_mistakes(round)
  } by {
    faultless_means_no_mistakes(round)
  }

  prove rounds.is_empty() == (found.crossings.pairs + found.leaps.pairs).is_empty()
  prove if rounds.all(is_faultless) { found.length.longer.falls == 0 }
  prove if rounds.all(is_faultless) {
    every pair in found.crossings.pairs { pair.tidy == 0 and pair.twin == 0 }
  }

  prove if rounds.all(is_faultless) {
    every pair in found.leaps.pairs { pair.tidy == 0 and pair.twin == 0 }
  }

  prove if found.verdict() == :nothing {
    every pair in found.crossings.pairs { pair.tidy == 0 and pair.twin == 0 }
  }

  prove if found.verdict() == :nothing {
    every pair in found.leaps.pairs { pair.tidy == 0 and pair.twin == 0 }
  }

  prove if found.verdict() == :nothing {
    every round in rounds { has_no_mistakes(round) }
  }
}

spec fn is_faultless(round: Round) -> Bool {
  every kind in kinds_for(round.direction) { round.is_clean(kind) }
}

spec fn has_no_mistakes(round: Round) -> Bool {
  mistakes_on(round, :tidy) == 0
    and mistakes_on(round, :tangled) == 0
    and (mistakes_on(round, :leaping) else 0) == 0
}

proof fn faultless_means_no_mistakes(round: Round) {
  require round.is_complete()
  claim has_both(round, :tangled) and is_faultless(round) == has_no_mistakes(round)
}
