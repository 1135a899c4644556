// Works out whether length, crossings or long leaps make her fall.
import ./diagnosis_claims {
  are_twins, is_split_by_length, is_tally_of, most_reach, scored_rounds, went_worse,
}
import ./outing { Outing }
import ./round { Round }
import ./trio { Kind, shortest }

pub table Evidence | label: Str {
  absent           | "No sign"
  hint             | "Weak sign"
  clear            | "Strong sign"
}

// Her mistakes on a tidy route, and on its tangled or leaping twin.
pub data Comparison { tidy: Int, twin: Int }

pub data Contrast { comparisons: List<Comparison> }

pub fn Contrast.tidy_mistakes(self) -> Int { @comparisons.sum(it => it.tidy) }
pub fn Contrast.twin_mistakes(self) -> Int { @comparisons.sum(it => it.twin) }
pub fn Contrast.times_worse(self) -> Int { @comparisons.count(it => it.twin > it.tidy) }
pub fn Contrast.times_better(self) -> Int { @comparisons.count(it => it.twin < it.tidy) }
pub fn Contrast.times_level(self) -> Int { @comparisons.count(it => it.twin == it.tidy) }

// This is a sign test. If the twins were as easy as each other, the lead would wander from zero by
// about the square root of the rounds in which they differed. Twice that is clear, and 1.4 times
// is a hint.
pub fn Contrast.evidence(self) -> Evidence {
  // One bad climb is never enough, and the conclusion never contradicts the totals shown beside it.
  claim if result != :absent {
    @comparisons.count(it => it.twin > it.tidy) >= 2
      and @comparisons.sum(it => it.twin) > @comparisons.sum(it => it.tidy)
  }

  claim if @times_worse() >= 4 and @times_better() == 0 and @twin_mistakes() > @tidy_mistakes() {
    result == :clear
  }

  lead = @times_worse() - @times_better()
  differed = @times_worse() + @times_better()
  if lead < 2 or @twin_mistakes() <= @tidy_mistakes() { return :absent }
  if lead * lead >= 4 * differed { return :clear }
  if lead * lead >= 2 * differed { :hint } else { :absent }
}

// The sign that the card shows, which is none if she climbed too few routes to compare.
pub fn Contrast.sign(self) -> Evidence? {
  claim (result is none) == (@comparisons.size < 2)
  claim (result else :absent) == @evidence()

  if @comparisons.size > 1 { @evidence() } else { none }
}

pub data Tally { climbs: Size, falls: Size } where falls <= climbs

// How she did on tidy routes of up to `cut` ledges, and on longer ones.
pub data Reach { cut: Int, shorter: Tally, longer: Tally }

// Length is blamed if she fell from a greater share of the longer routes. That's clear if the share
// is greater by a half, and she fell from them more than once.
pub fn Reach.evidence(self) -> Evidence {
  claim (result != :absent) == (@longer.falls * @shorter.climbs > @shorter.falls * @longer.climbs)

  // One fall is never a strong sign.
  claim if result == :clear { @longer.falls >= 2 }

  gap = @longer.falls * @shorter.climbs - @shorter.falls * @longer.climbs
  if gap <= 0 { return :absent }
  if @longer.falls >= 2 and 2 * gap >= @longer.climbs * @shorter.climbs { :clear } else { :hint }
}

pub fn Reach.sign(self) -> Evidence? {
  claim (result is none) == (@longer.climbs == 0)
  claim (result else :absent) == @evidence()

  if @longer.climbs > 0 { @evidence() } else { none }
}

pub data Diagnosis { length: Reach, crossings: Contrast, leaps: Contrast, is_flawless: Bool }

pub fn diagnose(outings: [Outing]) -> Diagnosis {
  claim are_twins(result.crossings.comparisons, scored_rounds(outings), :tangled)
  claim are_twins(result.leaps.comparisons, scored_rounds(outings), :leaping)
  claim is_split_by_length(result.length, scored_rounds(outings))

  // The cut is halfway from the shortest routes to the longest that most outings reached, rounded
  // down.
  claim result.length.cut == shortest or most_reach(outings, 2 * result.length.cut - shortest)
  claim result.length.cut >= shortest
    and not most_reach(outings, 2 * result.length.cut - shortest + 2)

  rounds = outings.flat_map(outing => outing.rounds)
  Diagnosis {
    length: reach(rounds, (shortest + usual_longest(outings)) / 2),
    crossings: contrast(rounds, :tangled),
    leaps: contrast(rounds, :leaping),
    is_flawless: not rounds.is_empty() and not outings.any(outing => outing.has_fallen()),
  }
}

// A route is only ever compared with its twin from the same round.
pub fn contrast(rounds: [Round], kind: Kind) -> Contrast {
  claim are_twins(result.comparisons, rounds, kind)
  claim if result.times_worse() > 0 {
    any round in rounds { went_worse(round, kind) }
  }

  comparisons = rounds.filter_map(round => {
    Comparison {
      twin: (try round.climb(kind)).mistakes(),
      tidy: (try round.climb(:tidy)).mistakes(),
    }
  })

  // Each comparison has a round to answer for it.
  prove every it in comparisons {
    it.twin <= it.tidy or any round in rounds { went_worse(round, kind) }
  }

  Contrast { comparisons }
}

// The longest round of the middle outing, or of the lower of the middle two.
fn usual_longest(outings: [Outing]) -> Int {
  claim result == shortest or most_reach(outings, result)
  claim result >= shortest and not most_reach(outings, result + 1)

  lengths = outings.filter_map(outing => longest_round(outing))
  if lengths.is_empty() {
    proof lengths_stand_for_outings(outings, shortest + 1)
    return shortest
  }

  middle = lower_median(lengths)
  proof lengths_stand_for_outings(outings, middle)
  proof lengths_stand_for_outings(outings, middle + 1)
  middle
}

proof fn lengths_stand_for_outings(outings: [Outing], length: Int) {
  spec lengths = outings.filter_map(outing => longest_round(outing))
  claim every it in lengths { it >= shortest }
  claim lengths.size == outings.count(outing => not outing.rounds.is_empty())
  claim lengths.count(it => it >= length)
    == outings.count(outing => outing.rounds.any(round => round.routes.length() >= length))

  if outings.size > 0 {
    lengths_stand_for_outings(outings[..outings.size - 1], length)
  }
}

fn longest_round(outing: Outing) -> Int? {
  claim (result is none) == outing.rounds.is_empty()
  claim if result is some(length) {
    length >= shortest
      and outing.rounds.any(round => round.routes.length() == length)
      and outing.rounds.all(round => round.routes.length() <= length)
  }

  outing.rounds.map(round => Int(round.routes.length())).max()
}

fn lower_median(numbers: [Int]) -> Int {
  require not numbers.is_empty()
  claim numbers.has(result)
  claim 2 * numbers.count(it => it >= result) > numbers.size
  claim 2 * numbers.count(it => it > result) <= numbers.size

  numbers.sorted()[(numbers.size - 1) / 2]
}

fn reach(rounds: [Round], cut: Int) -> Reach {
  claim result.cut == cut and is_split_by_length(result, rounds)

  Reach {
    cut,
    shorter: tally(rounds.filter(round => round.routes.length() <= cut)),
    longer: tally(rounds.filter(round => round.routes.length() > cut)),
  }
}

fn tally(rounds: [Round]) -> Tally {
  claim is_tally_of(result, rounds)

  Tally { climbs: rounds.size, falls: rounds.count(round => not round.is_clean(:tidy)) }
}

// What a card or the logbook says of her outings. Only a trial has a verdict.
pub table Conclusion  | headline: Str {
  crossings_and_leaps | "Crossings and long leaps both throw you"
  crossings           | "Crossings make you fall"
  leaps               | "Long leaps make you fall"
  length              | "Length makes you fall"
  nothing             | "Nothing made you fall"
  undecided           | "It's too close to call"
}

// Nearly everyone falls from a long enough route, so length is the conclusion only when a route's
// shape isn't.
pub fn Diagnosis.conclusion(self) -> Conclusion {
  // The headline names a shape exactly when a sign is shown for it.
  claim (result is :crossings | :crossings_and_leaps) == (@crossings.sign() is some(:hint | :clear))
  claim (result is :leaps | :crossings_and_leaps) == (@leaps.sign() is some(:hint | :clear))

  // It names length exactly when that has the only sign.
  claim (result == :length)
    == (@length.sign() is some(:hint | :clear)
      and @crossings.sign() is not some(:hint | :clear)
      and @leaps.sign() is not some(:hint | :clear))

  match (@crossings.evidence() != :absent, @leaps.evidence() != :absent) {
    (true, true) => :crossings_and_leaps
    (true, false) => :crossings
    (false, true) => :leaps
    _ if @length.evidence() != :absent => :length
    _ if @is_flawless => :nothing
    _ => :undecided
  }
}

// Whether the conclusion rests on no more than a hint.
pub fn Diagnosis.is_tentative(self) -> Bool {
  claim result
    == (@crossings.sign() == :hint
      or @leaps.sign() == :hint
      or (@conclusion() == :length and @length.sign() == :hint))

  match @conclusion() {
    :length => @length.evidence() == :hint
    :nothing | :undecided => false
    else => @crossings.evidence() == :hint or @leaps.evidence() == :hint
  }
}

// Whether length shows a sign that the headline doesn't name.
pub fn Diagnosis.blames_length_too(self) -> Bool {
  claim result
    == (@length.sign() is some(:hint | :clear)
      and @conclusion() is :crossings | :leaps | :crossings_and_leaps)

  @conclusion() != :length and @length.evidence() != :absent
}
