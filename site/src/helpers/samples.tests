// Routes, outings and trials that are made without a page.
import random
import ../cliff { Ledge }
import ../logbook { Entry, TrialEntry }
import ../outing { Outing }
import ../round { Stage }
import ../route { Route }
import ../shape { Shape }
import ../trial { Trial }
import ../trio { Kind }

pub fn route_over(take ledges: List<Ledge>) -> Route {
  Route.of(ledges) else panic("those ledges aren't a route")
}

// Plays a whole outing, in which she leaves off as many last ledges of each route as `slips` says.
pub fn play(slips: fn(Kind, Stage) -> Int, seed: Int = 1) -> Outing {
  var rng = random.new(seed)
  var outing = Outing(edit rng)
  while outing.underway is some(round) {
    kind = round.next_kind() else panic("a round that's underway has a next route")
    climb = round.next_climb() else panic("a round that's underway has a next route")
    wanted = climb.wanted()
    taps = wanted[..wanted.size - slips(kind, round.stage())].list()
    outing.record(taps, edit rng)
  }

  outing
}

pub fn outing_with_span(span: Int) -> Outing {
  play((kind, stage) => {
    limit = if kind == :tidy and stage.direction == :up { span } else { 7 }
    if stage.length > limit { 1 } else { 0 }
  })
}

// An outing on this day of 1970, with these spans going up. Going down, each is one less.
pub fn entry_with(day: Int, tidy: Int, tangled: Int, leaping: Int) -> Entry {
  outing = play(seed: day, (kind, stage) => {
    span = [tidy, tangled, leaping][Int(kind)] - Int(stage.direction)
    if stage.length > span { 1 } else { 0 }
  })

  Entry {
    ended: Moment.checked_from_ms(day * 86_400_000 - 43_200_000) else panic("it's in range"),
    outing,
  }
}

// Her mistakes on a tidy route and on its twin.
pub type Slips = (Int, Int)

pub fn times(count: Size, slips: Slips) -> List<Slips> { List.filled(count, slips) }

// She leaves off so many last ledges of each route, until the trial ends or the list does.
pub fn play_trial(suspect: Shape, span: Int, pairs: [Slips], seed: Int = 1) -> Trial {
  var rng = random.new(seed)
  var trial = Trial(suspect, outing_with_span(span), edit rng)
  while trial.underway is some(pair) and pairs.get(trial.pairs.size) is some((tidy, twin)) {
    wanted = pair.next_climb()?.wanted() else panic("a pair that's underway has a next route")
    left_off = if pair.next_kind() == :tidy { tidy } else { twin }
    trial.record(wanted[..wanted.size - left_off].list(), edit rng)
  }

  trial
}

// A trial on this day of 1970, which she ends after these pairs if they don't settle it.
pub fn trial_on(day: Int, suspect: Shape, pairs: [Slips], span: Int = 6) -> TrialEntry {
  var trial = play_trial(suspect, span, pairs, seed: day)
  trial.stop_early()
  TrialEntry { ended: entry_with(day, 4, 4, 4).ended, trial }
}
