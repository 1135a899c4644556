// The steps of the proof that `align` finds the fewest mistakes. Nothing here runs.
import ./alignment { Step, can_open, cost, explains, is_best }
import ./cliff { Ledge }

// Whether no explanation that begins with `first` is better than this one.
pub spec fn is_best_with(first: Step, steps: [Step], route: [Ledge], answer: [Ledge]) -> Bool {
  explains(steps, route, answer) and every other: List<Step> {
    if explains(other, route, answer) and other.size > 0 and other[0] == first {
      cost(steps) <= cost(other)
    }
  }
}

// An explanation is its first step, and then an explanation of what's left.
proof fn peel(steps: [Step], route: [Ledge], answer: [Ledge]) {
  claim if explains(steps, route, answer) and steps.size > 0 {
    can_open(steps[0], route, answer)
      and explains(steps[1..], route[steps[0].asked().size..], answer[steps[0].given().size..])
      and cost(steps) == cost(steps[..1]) + cost(steps[1..])
  }

  if steps.size > 0 { prove steps == [steps[0]] + steps[1..] }
}

pub proof fn extend_best(first: Step, rest: [Step], route: [Ledge], answer: [Ledge]) {
  require can_open(first, route, answer)
  require is_best(rest, route[first.asked().size..], answer[first.given().size..])
  claim is_best_with(first, [first] + rest, route, answer)

  prove every other: List<Step> {
    if explains(other, route, answer) and other.size > 0 and other[0] == first {
      cost([first] + rest) <= cost(other)
    }
  } by {
    peel(other, route, answer)
  }
}

// Any explanation has to begin somehow, so the best of the best for each opening is the best of
// all.
pub proof fn choose_best(
  firsts: [Step],
  candidates: [List<Step>],
  best: [Step],
  route: [Ledge],
  answer: [Ledge],
) {
  require every step: Step { firsts.has(step) == can_open(step, route, answer) }
  require candidates.size == firsts.size
  require every i in 0..firsts.size { is_best_with(firsts[i], candidates[i], route, answer) }
  require every i in 0..firsts.size { cost(best) <= cost(candidates[i]) }
  require if firsts.is_empty() {
    best.is_empty()
  } else {
    any i in 0..firsts.size { best == candidates[i] }
  }

  claim is_best(best, route, answer)

  if route.size > 0 { prove firsts.has(:skipped(route[0])) }
  if answer.size > 0 { prove firsts.has(:added(answer[0])) }
  prove every other: List<Step> {
    if explains(other, route, answer) { cost(best) <= cost(other) }
  } by {
    peel(other, route, answer)
  }
}

pub spec fn kept_steps(ledges: [Ledge]) -> [Step] { ledges.map(ledge => Step.kept(ledge)) }

pub proof fn all_kept(ledges: [Ledge]) {
  claim explains(kept_steps(ledges), ledges, ledges) and cost(kept_steps(ledges)) == 0

  if ledges.size > 0 {
    all_kept(ledges[1..])
    prove kept_steps(ledges) == [Step.kept(ledges[0])] + kept_steps(ledges[1..])
  }
}

// Keeping every ledge but the skipped one costs one mistake, and the best can't cost more.
pub proof fn one_skipped(steps: [Step], route: [Ledge], answer: [Ledge], at: Int) {
  require is_best(steps, route, answer) and 0 <= at < route.size
  claim if answer == route[..at] + route[at + 1..] { cost(steps) <= 1 }

  all_kept(route[..at])      // The ledges before the skip cost nothing,
  all_kept(route[at + 1..])  // and nor do those after it.
  witness = kept_steps(route[..at]) + [Step.skipped(route[at])] + kept_steps(route[at + 1..])

  // It's a fair explanation of the answer, so `is_best` applies to it.
  prove explains(witness, route, route[..at] + route[at + 1..])

  // Its only mistake is the skip.
  prove cost(witness) == 1
}
