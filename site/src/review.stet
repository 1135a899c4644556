// What she's told after each climb.
import ./game { Attempt }

pub view Review(attempt: Attempt) {
  mistakes = attempt.climb.mistakes()

  <h2>
    if mistakes == 0 { "A clean climb" } else { {mistakes.with_noun("mistake")} }
  </h2>
  <footer>
    if attempt.kind is none {
      <button autofocus class="primary" on.click={game.start_climb()}>"Climb for real"</button>
      <button on.click={game.practice()}>"Practice again"</button>
    } else {
      <button autofocus class="primary" on.click={game.go_on()}>{next_label()}</button>
    }
  </footer>
}

fn next_label() -> Text {
  round = game.underway else return "See your route card"
  if round.direction != game.direction { return "Turn around" }
  if round.answers.is_empty() { "On to {round.routes.length()} ledges" } else { "Next route" }
}
