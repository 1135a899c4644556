// The route card, which sums up an outing.
import ./climb { Direction }
import ./diagnosis
import ./findings { Headline, Suspects }
import ./offer { TrialOffer }
import ./outing { Outing }
import ./round { Round, kinds_for, shared_pace }
import ./sketch { Thumbnail }
import ./spans { Spans, span_text }
import ./trio { longest }

pub view Card(outing: Outing) {
  live found = diagnosis.diagnose([outing])

  <Headline found={@found}/>
  <section>
    <h3>
      "Your span " <small>"The most ledges that you followed cleanly, out of {longest}"</small>
      <PaceTag rounds={outing.rounds}/>
    </h3>
    <Spans outing={outing}/>
  </section>
  <section>
    <h3>"The three suspects"</h3>
    <Suspects found={@found}/>
  </section>
  <TrialOffer outing={outing}/>
  for direction in Direction.all {
    if outing.has_tried(direction) {
      <section id="routes-{direction.name}">
        <h3>"Your routes " <small>{direction.label}</small></h3>
        <Gallery rounds={outing.rounds.filter(round => round.direction == direction)}/>
      </section>
    }
  }
}

pub fn pace_text(rounds: [Round]) -> Text { "{shared_pace(rounds)?.label else "Mixed"} pace" }

pub view PaceTag(rounds: List<Round>) {
  <span class="pace">{pace_text(rounds)}</span>
}

pub view Gallery(rounds: List<Round>) {
  <div class="rounds">
    for i, round in rounds key i { <RoundRoutes round={round} number={i + 1}/> }
  </div>
}

view RoundRoutes(round: Round, number: Int) {
  <div class="round">
    <h4>
      if round.suspect is not none { <span class="eyebrow">"Pair {number} "</span> }
      "{round.routes.length()} ledges"
    </h4>
    for kind in round.kinds() {
      climb = round.climb(kind) else continue
      mistakes = climb.mistakes()
      <figure class="kind-{kind.name}" class.fell={mistakes > 0}>
        <Thumbnail route={climb.route} label="{kind.label} route"/>
        <figcaption>
          if mistakes == 0 { "Clean" } else { {mistakes.with_noun("mistake")} }
        </figcaption>
      </figure>
    }
  </div>
}

// The card in a few lines, to send to a friend.
pub fn as_text(outing: Outing) -> Text {
  found = diagnosis.diagnose([outing])
  caveat = if found.is_tentative() { " That could still be luck." } else { "" }
  var lines = ["Follow the Ibex: {found.conclusion().headline}.{caveat}"].list()
  for direction in Direction.all {
    if not outing.has_tried(direction) { continue }
    each_span = kinds_for(direction).map(kind => "{kind.name} {span_text(outing, kind, direction)}")
    lines.push("{direction.label}: {each_span.join(", ")}")
  }

  lines.push(pace_text(outing.rounds))
  lines.join("\n")
}
