// Lines an answer up with its route. Comparing them place by place would count every ledge after a
// skipped one as wrong, so this finds the explanation that needs the fewest mistakes.
import ./alignment_lemmas { all_kept, choose_best, extend_best, is_best_with, one_skipped }
import ./cliff { Ledge }

pub type Step =
  | kept(Ledge)
  | swapped(first: Ledge, second: Ledge)
  | skipped(Ledge)
  | added(Ledge)
  | mistook(wanted: Ledge, tapped: Ledge)

// The ledges of the route that this step covers.
pub fn Step.asked(self) -> List<Ledge> {
  match self {
    :kept(ledge) | :skipped(ledge) | :mistook(ledge, _) => [ledge]
    :swapped(first, second) => [first, second]
    :added(_) => []
  }
}

// The ledges of the answer that this step covers.
pub fn Step.given(self) -> List<Ledge> {
  match self {
    :kept(ledge) | :added(ledge) | :mistook(_, ledge) => [ledge]
    :swapped(first, second) => [second, first]
    :skipped(_) => []
  }
}

pub fn Step.is_mistake(self) -> Bool { self is not :kept(_) }

pub fn mistakes(steps: [Step]) -> Int {
  claim result == cost(steps)

  steps.count(step => step.is_mistake())
}

pub spec fn cost(steps: [Step]) -> Int { steps.count(step => step is not :kept(_)) }

// Whether the steps account for every ledge of both the route and the answer, in order.
pub spec fn explains(steps: [Step], route: [Ledge], answer: [Ledge]) -> Bool {
  steps.flat_map(step => step.asked()) == route and steps.flat_map(step => step.given()) == answer
}

pub spec fn is_best(steps: [Step], route: [Ledge], answer: [Ledge]) -> Bool {
  explains(steps, route, answer) and every other: List<Step> {
    if explains(other, route, answer) { cost(steps) <= cost(other) }
  }
}

pub fn align(route: [Ledge], answer: [Ledge]) -> List<Step> {
  claim is_best(result, route, answer)
  claim (mistakes(result) == 0) == (answer == route)

  // One skipped ledge is one mistake, wherever it is.
  claim every at in 0..route.size {
    if answer == route[..at] + route[at + 1..] { mistakes(result) == 1 }
  }

  var search = Search { route: route.list(), answer: answer.list() }
  steps = search.best_from(0, 0)
  proof all_kept(route)
  prove every at in 0..route.size {
    if answer == route[..at] + route[at + 1..] { mistakes(steps) <= 1 }
  } by {
    one_skipped(steps, route, answer, at)
  }

  steps
}

// `known` has the best steps for what's left after so many ledges of the route and of the answer.
type Search {
  route: List<Ledge>,
  answer: List<Ledge>,
  known: Map<(Size, Size), List<Step>> = Map(),
}
  claim every done, steps in @known {
    done.0 <= @route.size
      and done.1 <= @answer.size
      and is_best(steps, @route[done.0..], @answer[done.1..])
  }

fn Search.best_from(edit self, asked: Size, given: Size) -> List<Step> {
  require asked <= @route.size and given <= @answer.size
  claim @route == old @route and @answer == old @answer
  claim is_best(result, @route[asked..], @answer[given..])

  if @known.get((asked, given)) is some(steps) { return steps }

  spec route = @route[asked..]
  spec answer = @answer[given..]
  firsts = openings(@route[asked..], @answer[given..])
  var candidates = List<List<Step>>()
  for at, first in firsts {
    invariant @route == old @route and @answer == old @answer and candidates.size == at
    invariant every i in 0..at { is_best_with(firsts[i], candidates[i], route, answer) }

    rest = @best_from(asked + first.asked().size, given + first.given().size)
    proof extend_best(first, rest, route, answer)
    candidates.push([first] + rest)
  }

  best = candidates.min_by(steps => mistakes(steps)) else []
  proof choose_best(firsts, candidates, best, route, answer)
  @known[(asked, given)] = best
  best
}

// Every step that could come first. Where two explanations tie, the earlier one here is chosen.
fn openings(route: [Ledge], answer: [Ledge]) -> List<Step> {
  claim every step: Step { result.has(step) == can_open(step, route, answer) }

  var steps = List<Step>()
  if route.size >= 1 and answer.size >= 1 and route[0] == answer[0] { steps.push(:kept(route[0])) }
  if route.size >= 2 and answer.size >= 2 and route[0] == answer[1] and route[1] == answer[0] {
    steps.push(:swapped(route[0], route[1]))
  }

  if route.size >= 1 { steps.push(:skipped(route[0])) }
  if answer.size >= 1 { steps.push(:added(answer[0])) }
  if route.size >= 1 and answer.size >= 1 { steps.push(:mistook(route[0], answer[0])) }
  steps
}

pub spec fn can_open(step: Step, route: [Ledge], answer: [Ledge]) -> Bool {
  route.starts_with(step.asked()) and answer.starts_with(step.given())
}
