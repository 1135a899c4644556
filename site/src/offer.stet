// Offers to follow up an outing with a trial, or the way back to whatever is unfinished.
import ./game
import ./outing { Outing }
import ./shape { Shape }
import ./starting
import ./trial { first_length, most_pairs }

pub view TrialOffer(outing: Outing) {
  <section class="offer">
    <h3>"Put a suspect on trial"</h3>
    if game.venture_kind is some(venture) {
      <p role="status">"Your {venture.name} is unfinished, so nothing else can start yet."</p>
      <div class="row">
        <button on.click={starting.turn_around_or_start_next_route()}>
          "Carry on with your {venture.name}"
        </button>
      </div>
    } else {
      <p>
        "Follow up one shape at your own level, with up to {most_pairs} pairs of routes that start at {first_length(outing)} ledges."
      </p>
      <div class="row">
        for shape in Shape.all {
          <button on.click={starting.start_trial(shape, outing)}>
            "Put {shape.noun} on trial"
          </button>
        }
      </div>
    }
  </section>
}
