// What she's told after each climb.
import ./attempt { Attempt }
import ./cliff
import ./climb { Climb }
import ./game
import ./route { Route }
import ./screens
import ./sketch { Sketch }
import ./slips
import ./starting
import ./trial { Trial }

const most_slips_listed = 3

pub view Review(attempt: Attempt) {
  (mistakes, kind) = (attempt.climb.mistakes(), attempt.route_kind())
  is_practice = attempt.purpose == :practice

  <h2>
    if mistakes == 0 { "A clean climb" } else { {mistakes.with_noun("mistake")} }
  </h2>
  if game.stored.has_unsaved_rounds {
    <p class="standing danger" role="alert">"Your latest climbs couldn't be saved."</p>
  }
  if attempt.trial_so_far is some(trial) { <Standing trial={trial}/> }
  <div class="review kind-{kind.name}">
    <Sketch climb={attempt.climb}/>
    <div class="notes">
      <p class="measures">
        <strong>"{if is_practice { "Practice" } else { kind.label }} route"</strong> " "
        <Measures route={attempt.climb.route}/>
      </p>
      if mistakes > 0 { <Slips climb={attempt.climb}/> }
    </div>
  </div>
  <footer>
    if is_practice {
      <button autofocus class="primary" on.click={starting.start_next_route()}>
        "Climb for real"
      </button>
      <button on.click={starting.start_practice()}>"Practice again"</button>
    } else {
      <button autofocus class="primary" on.click={leave_review(attempt)}>
        {next_label(attempt)}
      </button>
    }
  </footer>
}

view Standing(trial: Trial) {
  score = trial.score()
  (worse, better) = (score.times_worse().with_noun("time"), score.times_better())

  <p class="standing">"{trial.suspect.twin.label} has gone worse {worse} and better {better}."</p>
}

view Slips(climb: Climb) {
  sentences = slips.describe(climb)
  unlisted = sentences.size - most_slips_listed

  <ul class="slips">
    if climb.direction == :down and climb.taps == climb.route.ledges {
      <li>"That was the way up. Going down, begin with the ibex's last ledge."</li>
    } else {
      for i, sentence in sentences.first_items(most_slips_listed) key i { <li>{sentence}</li> }
      if unlisted > 0 { <li>"And {unlisted} more."</li> }
    }
  </ul>
  <p class="key">"The dashed line is your path."</p>
}

view Measures(route: Route) {
  meters = F64(route.distance()) / F64(cliff.units_per_meter)

  <span>"{meters.to_fixed(1)} m,"</span> " "
  <span>"{route.crossings().with_noun("crossing")},"</span> " "
  <span>{route.long_leaps().with_noun("long leap")}</span>
}

fn leave_review(attempt: Attempt) {
  if attempt.ended is some(entry) { return screens.open(:card(entry)) }
  starting.turn_around_or_start_next_route()
}

fn next_label(attempt: Attempt) -> Text {
  if attempt.ended is some(:outing(_)) { return "See your route card" }
  if attempt.ended is some(:trial(_)) { return "See your trial card" }

  // Another tab may have ended the outing or trial.
  round = game.underway else return "Start climbing"
  if starting.is_turning_around { return "Turn around" }
  if not round.answers.is_empty() { return "Next route" }
  if game.venture_kind == :trial { "Next pair" } else { "On to {round.routes.length()} ledges" }
}
