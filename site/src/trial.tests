import ./diagnosis { Comparison }
import ./trio { Kind }
import ./helpers/samples { outing_with_span, play_trial, times }

fn lengths(trial: Trial) -> List<Int> { trial.pairs.map(pair => Int(pair.routes.length())) }

fn routes_climbed(trial: Trial) -> List<List<Int>> {
  trial.pairs.flat_map(pair => {
    pair.order.map(kind => pair.routes.route(kind).ledges.map(it => Int(it)))
  })
}

test "a trial starts at her tidy span going up, or at 5" {
  expect [3, 4, 5, 6, 10].map(span => first_length(outing_with_span(span))) == [5, 5, 5, 6, 10]
}

test "seven worse in a row convict the suspect" {
  trial = play_trial(each(Shape.all), 6, times(20, (0, 1)))

  expect trial.is_over() and trial.verdict() == :convicted and lengths(trial) == [6].repeat(7)
}

test "with no mistakes the routes grow to 10, and there's no case after 14 pairs" {
  trial = play_trial(:leaps, 8, times(20, (0, 0)))

  expect trial.verdict() == :no_case and lengths(trial) == [8, 9] + [10].repeat(12)
  expect Set.of(routes_climbed(trial)).size == 28
}

test "a twin that goes better four times is cleared" {
  pairs = [(1, 1), (0, 0), (0, 0), (1, 2), (2, 1), (1, 0), (3, 1), (1, 0), (0, 1)]
  trial = play_trial(:crossings, 3, pairs)

  expect trial.verdict() == :no_case and lengths(trial) == [5, 5, 6, 7, 6, 5, 5, 5]
  expect trial.score().comparisons.map(it => (it.tidy, it.twin)) == pairs[..8]
}

test "a trial goes on for just as long as the lead could still reach 7" {
  start = times(3, (1, 0)) + times(7, (1, 1))
  longest_trial = play_trial(:crossings, 6, start + times(10, (0, 1)))
  expect longest_trial.verdict() == :convicted
  expect lengths(longest_trial) == [6].repeat(4) + [5].repeat(16)

  hopeless = play_trial(:crossings, 6, start + times(1, (1, 1)) + times(9, (0, 1)))
  expect hopeless.verdict() == :no_case and hopeless.pairs.size == 11
}

test "ending early is no verdict, and leaves out a pair that isn't whole" {
  var rng = random.new(1)
  var trial = play_trial(:crossings, 6, times(6, (0, 1)))
  trial.record([0], edit rng)
  trial.stop_early()

  expect trial.is_over() and trial.verdict() == :no_verdict and trial.pairs.size == 6
}

test "either route may come first in a pair" {
  suspect = each(Shape.all)
  orders = play_trial(suspect, 5, times(14, (1, 1))).pairs.map(pair => pair.order)
  twin = if suspect == :crossings { Kind.tangled } else { :leaping }

  expect Set.of(orders).size == 2 and orders.has([:tidy, twin]) and orders.has([twin, :tidy])
}

type Slip = Int where 0 <= it <= 2

test "any trial goes as the rules say, step by step" (
  suspect: Shape,
  drawn: List<(Slip, Slip)>,
  seed: u32,
) {
  pairs = drawn.map(((tidy, twin)) => (Int(tidy), Int(twin))) + times(20, (0, 1))
  span = seed % 8 + 3
  trial = play_trial(suspect, span, pairs, seed: seed)

  var length: Int = max(span, 5), expected = List<Int>(), worse = 0, better = 0
  for (tidy, twin) in pairs {
    expected.push(length)
    if tidy == 0 and twin == 0 and length < 10 { length += 1 }
    if tidy > 0 and twin > 0 and length > 5 { length -= 1 }
    if twin > tidy { worse += 1 }
    if twin < tidy { better += 1 }
    if worse - better == 7 or better == 4 or worse + 20 - expected.size < better + 7 { break }
  }

  expect trial.is_over() and lengths(trial) == expected
  expect trial.verdict() == (if worse - better == 7 { :convicted } else { :no_case })
  expect Set.of(routes_climbed(trial)).size == 2 * expected.size
}

// The exact chance of a conviction, if each pair goes worse or better with these chances.
fn chance_of_conviction(if_worse: F64, if_better: F64) -> F64 {
  steps = [(1, 0, if_worse), (0, 1, if_better), (0, 0, 1.0 - if_worse - if_better)]
  var open = Map<(Size, Size), F64>(), convicted = 0.0
  open[(0, 0)] = 1.0
  for played in 1..=20 {
    var next = Map<(Size, Size), F64>()
    for counts, chance in open {
      for (more_worse, more_better, share) in steps {
        (worse, better) = (Size(counts.0 + more_worse), Size(counts.1 + more_better))
        comparisons = [Comparison { tidy: 0, twin: 1 }].repeat(worse)
          + [Comparison { tidy: 1, twin: 0 }].repeat(better)
          + [Comparison { tidy: 0, twin: 0 }].repeat(played - worse - better)
        match judge(Contrast { comparisons }) {
          :convicted => convicted += chance * share
          :no_verdict => next.get_or_insert((worse, better), 0.0) += chance * share
          :no_case => {}
        }
      }
    }

    open = next
  }

  expect open.is_empty()
  convicted
}

test "under 6% of trials convict a shape that's no harder than its twin" {
  expect chance_of_conviction(0.5, 0.5).is_near(0.0574, 0.0001)

  if_worse = F64(each(0..=10)) / 20.0
  expect chance_of_conviction(if_worse, if_worse) < 0.06
  expect chance_of_conviction(if_worse, 0.5) < 0.06
}
