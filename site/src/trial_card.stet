// The card that sums up a trial.
import ./card { Gallery, PaceTag, pace_text }
import ./trial { Trial, Verdict, lead_to_convict }

const warning = "A slight weakness can be missed."

pub fn headline(trial: Trial) -> Text {
  match trial.verdict() {
    :convicted => "{trial.suspect.label} do make you fall"
    :no_case => "No case against {trial.suspect.noun}"
    :no_verdict => "No verdict"
  }
}

fn explanation(verdict: Verdict, twins: Str) -> Text {
  match verdict {
    :convicted => "{twins} routes went worse {lead_to_convict} more times than they went better, which is seldom luck."
    :no_case => "{twins} routes didn't go worse often enough to be blamed. {warning}"
    :no_verdict => "You ended the trial before it was settled."
  }
}

pub view TrialCard(trial: Trial) {
  live score = trial.score()
  twin = trial.suspect.twin

  <hgroup class="headline">
    <h2>{headline(trial)}</h2>
    <p>{explanation(trial.verdict(), twin.label)}</p>
  </hgroup>
  <section>
    <h3>
      "How the {twin.name} routes went "
      <small>"Against their tidy twins, in {trial.pairs.size.with_noun("pair")}"</small>
      <PaceTag rounds={trial.pairs}/>
    </h3>
    <dl class="score">
      <div><dt>"Worse "</dt><dd>{@score.times_worse()}</dd></div>
      <div><dt>"Better "</dt><dd>{@score.times_better()}</dd></div>
      <div><dt>"Level "</dt><dd>{@score.times_level()}</dd></div>
    </dl>
    <dl class="score">
      <div class="kind-tidy"><dt>"Tidy mistakes "</dt><dd>{@score.tidy_mistakes()}</dd></div>
      <div class="kind-{twin.name}">
        <dt>"{twin.label} mistakes "</dt><dd>{@score.twin_mistakes()}</dd>
      </div>
    </dl>
  </section>
  <section>
    <h3>"Your pairs " <small>"The tidy route is above its {twin.name} twin"</small></h3>
    <Gallery rounds={trial.pairs}/>
  </section>
}

// The card in a few lines, to send to a friend.
pub fn as_text(trial: Trial) -> Text {
  (score, twin) = (trial.score(), trial.suspect.twin)
  caveat = if trial.verdict() == :no_case { " {warning}" } else { "" }
  """
    Follow the Ibex, a trial of {trial.suspect.noun}: {headline(trial)}.{caveat}
    {twin.label} against tidy: worse {score.times_worse()}, better {score.times_better()}, level {score.times_level()}
    Mistakes: tidy {score.tidy_mistakes()}, {twin.name} {score.twin_mistakes()}
    {pace_text(trial.pairs)}
    """
}
