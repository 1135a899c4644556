// The panel beside the cliff, which says what to do next.
import icons { Icon }
import ./attempt { Attempt, Cause }
import ./climb { Climb, most_taps }
import ./game
import ./phases
import ./review { Review }
import ./screens
import ./starting
import ./venture { VentureKind }

pub view Guide() {
  <section
    class="guide"
    class.mid-route={screens.has_route_in_hand}
    aria-label="Guide"
    tabindex="-1"
  >
    match screens.screen {
      :welcome => <Welcome/>
      :turnaround => <Turnaround/>
      :attempt(attempt) => <AttemptGuide attempt={attempt}/>
      :gave_way(venture, _) => <GaveWay venture={venture}/>
      :card(_) | :logbook => {}
    }
  </section>
}

view Welcome() {
  <h2>"What makes you fall?"</h2>
  <p>
    "Watch the ibex stroll up the cliff. Then tap the same ledges, in the same order, from memory."
  </p>
  if game.trial is some(trial) {
    <p>"Your trial of {trial.suspect.noun} is unfinished, at pair {trial.pairs.size + 1}."</p>
  } else {
    <p class="wide-only">
      "Some routes are tidy, some cross themselves, and some take long leaps. They grow as you improve, and after five or ten minutes your route card shows what throws you."
    </p>
  }
  <footer>
    <button autofocus class="primary" on.click={starting.start_next_route()}>
      if game.underway is none { "Start climbing" } else { "Carry on" }
    </button>
    <button on.click={starting.start_practice()}>"Practice first"</button>
  </footer>
}

view Turnaround() {
  <h2>"Now for the way down"</h2>
  <p>
    "The ibex still climbs up, but you're at the top. Retrace its route "
    <strong>"backward"</strong>
    ", from the last ledge to the first."
  </p>
  <footer>
    <button autofocus class="primary" on.click={starting.start_next_route()}>"Start down"</button>
    <button on.click={starting.start_practice()}>"Practice first"</button>
  </footer>
}

view GaveWay(venture: VentureKind) {
  <h2>
    "Your {venture.name} has {if game.venture_kind == venture { "moved on" } else { "ended" }}"
  </h2>
  <p>"That happened in another tab, so an answer here isn't scored."</p>
  <footer>
    <button autofocus class="primary" on.click={starting.turn_around_or_start_next_route()}>
      if game.underway is none { "Start climbing" } else { "Carry on" }
    </button>
  </footer>
}

view AttemptGuide(attempt: Attempt) {
  climb = attempt.climb

  <p class="eyebrow">"{series_of(attempt)} · {climb.route.size()} ledges · {title_of(attempt)}"</p>
  match attempt.phase {
    :watching => <Watching climb={climb}/>
    :interrupted => <Interrupted/>
    :starting_over(cause) => if attempt.venture_kind() is some(venture) {
      <StartingOver venture={venture} cause={cause}/>
    }
    :climbing => <Climbing climb={climb}/>
    :finishing => <h2>
      if climb.is_clean() { "Made it!" } else { "Whoa!" }
    </h2>
    :reviewing => <Review attempt={attempt}/>
  }
}

fn series_of(attempt: Attempt) -> Text {
  match attempt.purpose {
    :practice | :outing(_) => attempt.climb.direction.label
    :trial(_, pair_number) => "Pair {pair_number}"
  }
}

fn title_of(attempt: Attempt) -> Text {
  match attempt.purpose {
    :practice => "Practice"
    :outing(bookmark) | :trial(bookmark, _) => {
      answered = if attempt.phase is :starting_over(_) { 0 } else { bookmark.round.answers.size }
      "Route {answered + 1} of {bookmark.round.order.size}"
    }
  }
}

view Watching(climb: Climb) {
  <h2>"Watch the ibex"</h2>
  <p>
    if climb.direction == :up {
      "Remember each ledge that it lands on."
    } else {
      "You'll retrace this route backward."
    }
  </p>
}

view Interrupted() {
  <h2>"The ibex waited for you"</h2>
  <footer>
    <button autofocus class="primary" on.click={phases.watch_again()}>
      "Watch from the start"
    </button>
  </footer>
}

table reason(cause: Cause) -> Str {
  :hiding  => "The page was hidden while the ibex climbed."
  :dialog  => "You opened a dialog while the ibex climbed."
  :leaving => "You left a route unanswered, by a reload or for another tab."
}

view StartingOver(venture: VentureKind, cause: Cause) {
  <h2>"The {venture.part} starts over"</h2>
  <p role="alert">"{reason(cause)} Each route gets one look, so you'll have new ones."</p>
  <footer>
    <button autofocus class="primary" on.click={starting.start_next_route(was_told: true)}>
      "Watch a new route"
    </button>
  </footer>
}

view Climbing(climb: Climb) {
  is_up = climb.direction == :up

  <h2>"Your turn " <small role="status">"{climb.taps.size} tapped"</small></h2>
  <p>
    if climb.taps.size == most_taps {
      "You're out of rope. Step back, or finish here."
    } else if is_up {
      "Tap its ledges in order, then top out."
    } else {
      "Tap its ledges from last to first, then step off."
    }
  </p>
  <footer>
    <button class="primary" disabled={not phases.has_tapped} on.click={phases.finish()}>
      if is_up { "Top out" } else { "Step off" }
    </button>
    <button disabled={not phases.has_tapped} on.click={phases.step_back()}>
      <Icon name={icons.undo_2}/>"Step back"
    </button>
  </footer>
}
