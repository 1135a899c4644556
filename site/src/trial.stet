// A trial follows up one suspect. It's a series of pairs near her own level, which goes on until
// they settle it.
import json { Json }
import random { Rng }
import ./climb { Taps }
import ./diagnosis { Contrast, contrast }
import ./diagnosis_claims { are_twins, went_worse }
import ./outing { Outing }
import ./pace { Pace }
import ./round { Round, Stage, has_gained }
import ./shape { Shape }
import ./trio { Length, longest }

pub const fewest_ledges = 5
pub const most_pairs = 20
pub const lead_to_convict = 7
pub const times_better_to_clear = 4

pub type Verdict = convicted | no_case | no_verdict

// The verdict isn't kept, so it can't disagree with the pairs.
pub type Trial {
  pub readonly suspect: Shape,
  pub readonly pairs: List<Round>,
  pub readonly underway: Round?,
}
  claim every pair in @pairs { pair.is_complete() and is_pair_for(@suspect, pair) }
  claim if @underway is some(pair) { not pair.is_complete() and is_pair_for(@suspect, pair) }

pub Trial is Json

fn is_pair_for(suspect: Shape, pair: Round) -> Bool {
  pair.suspect == suspect and pair.direction == :up and pair.routes.length() >= fewest_ledges
}

// Whether the trial has never gone on after it was settled. This holds of a new one, and every
// change keeps it. It isn't a claim of the type, which would mark every climb again on loading.
pub spec fn Trial.is_in_order(self) -> Bool {
  (@is_over() or verdict_on(@suspect, @pairs) == :no_verdict)
    and every at in 0..@pairs.size { verdict_on(@suspect, @pairs[..at]) == :no_verdict }
}

// A trial that follows up this outing starts at her level in it.
pub fn first_length(outing: Outing) -> Length {
  claim result == if outing.span(:tidy, :up) is some(span) and span > 5 { span } else { 5 }

  max(outing.span(:tidy, :up) else fewest_ledges, fewest_ledges)
}

pub fn Trial.new(suspect: Shape, outing: Outing, edit rng: Rng) -> Trial {
  claim result.suspect == suspect and result.pairs.is_empty() and result.is_in_order()
  claim result.underway is some(pair)
    and pair.answers.is_empty()
    and pair.routes.length() == first_length(outing)
    and pair.routes.is_even_overall()

  stage = Stage { direction: :up, length: first_length(outing), suspect }
  Trial { suspect, pairs: [], underway: Round(stage, [], edit rng) }
}

pub fn Trial.is_over(self) -> Bool { @underway is none }

// Her mistakes in each finished pair.
pub fn Trial.score(self) -> Contrast {
  claim are_twins(result.comparisons, @pairs, @suspect.twin)
    and result.comparisons.size == @pairs.size

  contrast(@pairs, @suspect.twin)
}

pub fn Trial.verdict(self) -> Verdict {
  spec worse = @score().comparisons.count(it => it.twin > it.tidy)
  spec better = @score().comparisons.count(it => it.twin < it.tidy)
  claim (result == :convicted) == (worse - better >= 7)
  claim (result == :no_case)
    == (worse - better < 7 and (better >= 4 or worse - better + (20 - @pairs.size) < 7))

  // No trial goes on past its twentieth pair.
  claim if @is_in_order() and not @is_over() { @pairs.size < 20 }

  verdict_on(@suspect, @pairs)
}

// Whatever the thresholds are, a shape is never convicted unless she did worse on it, and a trial
// in which she never fell convicts nothing.
pub proof fn convicts_only_shapes_that_went_worse(trial: Trial) {
  claim if trial.verdict() == :convicted {
    any pair in trial.pairs { went_worse(pair, trial.suspect.twin) and pair.has_fall() }
  }
}

fn verdict_on(suspect: Shape, pairs: [Round]) -> Verdict { judge(contrast(pairs, suspect.twin)) }

fn judge(score: Contrast) -> Verdict {
  lead = score.times_worse() - score.times_better()
  pairs_left = most_pairs - score.comparisons.size
  if lead >= lead_to_convict { return :convicted }
  if score.times_better() >= times_better_to_clear or lead + pairs_left < lead_to_convict {
    return :no_case
  }

  :no_verdict
}

pub fn Trial.offer_pace(edit self, chosen: Pace) {
  claim @suspect == old @suspect and @pairs == old @pairs and @is_in_order() == old @is_in_order()
  claim @underway == old @underway?.paced(chosen)

  @underway = @underway?.paced(chosen)
}

// Takes her answer to the next route. If that finishes a pair, it ends the trial or sets another.
pub fn Trial.record(edit self, take taps: Taps, edit rng: Rng) {
  claim @suspect == old @suspect

  // It ends at the first pair that settles it.
  claim if old @is_in_order() and not old @is_over() {
    @is_in_order() and @is_over() == (@verdict() != :no_verdict)
  }

  // The answer is kept as it was given, against the route that was due, and no other is touched.
  claim if old @underway is some(earlier) {
    if earlier.answers.size + 1 == earlier.order.size {
      @pairs.last() is some(last)
        and has_gained(last, earlier, taps)
        and @pairs == old @pairs + [last]
    } else {
      @pairs == old @pairs and @underway is some(later) and has_gained(later, earlier, taps)
    }
  } else {
    identical(self, old self)
  }

  // A new pair follows from the last, is matched, and shares no route with a finished one.
  claim if @pairs.size > old @pairs.size and @underway is some(next) {
    next.answers.is_empty()
      and @pairs.last() is some(last)
      and next.routes.length() == length_after(last)
      and next.routes.is_even_overall()
      and every finished in @pairs { next.routes.is_apart_from(finished.routes) }
  }

  var pair = @underway else return
  pair.record(taps)
  if not pair.is_complete() {
    @underway = pair
    return
  }

  stage = Stage { ..pair.stage(), length: length_after(pair) }
  @pairs.push(pair)
  is_settled = verdict_on(@suspect, @pairs) != :no_verdict
  @underway = if is_settled { none } else { Round(stage, @pairs, edit rng) }
}

fn length_after(pair: Round) -> Length {
  spec length = pair.routes.length()
  claim 5 <= result <= 10
  claim if pair.suspect is some(suspect) and length >= 5 {
    match (pair.is_clean(:tidy), pair.is_clean(suspect.twin)) {
      (true, true) => result == min(length + 1, 10)
      (false, false) => result == max(length - 1, 5)
      else => result == length
    }
  }

  clean_climbs = pair.kinds().count(kind => pair.is_clean(kind))
  (pair.routes.length() + clean_climbs - 1).clamp(fewest_ledges, longest)
}

// Puts a new pair in place of the one that's underway, whose answers aren't scored.
pub fn Trial.start_over(edit self, edit rng: Rng) {
  claim @suspect == old @suspect and @pairs == old @pairs and @is_over() == old @is_over()
  claim @is_in_order() == old @is_in_order()
  claim if old @underway is some(replaced) {
    @underway is some(fresh)
      and fresh.stage() == replaced.stage()
      and fresh.answers.is_empty()
      and fresh.routes.is_even_overall()
      and fresh.routes.is_apart_from(replaced.routes)
      and every finished in @pairs { fresh.routes.is_apart_from(finished.routes) }
  }

  pair = @underway else return
  @underway = Round(pair.stage(), @pairs + [pair], edit rng)
}

pub fn Trial.stop_early(edit self) {
  claim @is_over() and @suspect == old @suspect and @pairs == old @pairs

  // Stopping while she's ahead gains her nothing.
  claim if old @is_in_order() and not old @is_over() {
    @is_in_order() and @verdict() == :no_verdict
  }

  @underway = none
}
