// The diagnosis in words, with the figures that it rests on.
import locale
import ./diagnosis { Contrast, Diagnosis, Evidence, Reach, Conclusion }
import ./logbook { TrialEntry, latest_verdict }
import ./shape { Shape }
import ./trial_card
import ./trio { Kind }

table explanation(conclusion: Conclusion) -> Str {
  :crossings_and_leaps => "You made more mistakes on tangled and on leaping routes than on tidy ones with as many ledges."
  :crossings           => "You made more mistakes when the path crossed itself than on tidy routes of the same length."
  :leaps               => "You made more mistakes when the ibex leapt far than when it took as many short hops."
  :length              => "You fell more as the routes grew, and neither crossings nor long leaps stood out."
  :nothing             => "You followed the ibex without a single mistake."
  :undecided           => "Your falls don't point to any one cause yet. More climbing may settle it."
}

// Length can't be put on trial.
fn next_step(found: Diagnosis) -> Text {
  match (found.crossings.sign(), found.leaps.sign()) {
    (some(:hint), some(:hint)) => "put crossings or long leaps on trial"
    (some(:hint), _) => "put crossings on trial"
    (_, some(:hint)) => "put long leaps on trial"
    else => "climb again"
  }
}

pub view Headline(found: Diagnosis) {
  <hgroup class="headline">
    <h2>{found.conclusion().headline}</h2>
    <p>
      {explanation(found.conclusion())}
      if found.blames_length_too() { " Length plays its part too." }
      if found.is_tentative() {
        " That could still be luck, so {next_step(found)} to be surer."
      }
    </p>
  </hgroup>
}

// A trial's verdict stands beside its suspect, and changes none of the signs or figures.
pub view Suspects(found: Diagnosis, trials: List<TrialEntry> = []) {
  <div class="suspects">
    <LengthSuspect reach={found.length}/>
    <ShapeSuspect shape={:crossings} contrast={found.crossings} trials={trials}/>
    <ShapeSuspect shape={:leaps} contrast={found.leaps} trials={trials}/>
  </div>
}

// Just the verdicts, for a logbook that has trials and no outing.
pub view TriedSuspects(trials: List<TrialEntry>) {
  <div class="suspects">
    for shape in Shape.all {
      entry = latest_verdict(trials, shape) else continue
      <div class="suspect"><h4>{shape.label}</h4><Ruling entry={entry}/></div>
    }
  </div>
}

view Ruling(entry: TrialEntry) {
  <p class="ruling">
    <strong>{trial_card.headline(entry.trial)}</strong>
    " On trial, {locale.moment_date(entry.ended)}"
  </p>
}

view LengthSuspect(reach: Reach) {
  (shorter, longer) = (reach.shorter, reach.longer)

  <Suspect name="Length" evidence={reach.sign()}>
    <p>"Falls from tidy routes, by their ledges"</p>
    <Bar kind={:tidy} label="Up to {reach.cut}" part={shorter.falls} whole={shorter.climbs}>
      "{shorter.falls} of {shorter.climbs}"
    </Bar>
    <Bar kind={:tidy} label="Over {reach.cut}" part={longer.falls} whole={longer.climbs}>
      "{longer.falls} of {longer.climbs}"
    </Bar>
  </Suspect>
}

view ShapeSuspect(shape: Shape, contrast: Contrast, trials: List<TrialEntry>) {
  kind = shape.twin
  (tidy, twin) = (contrast.tidy_mistakes(), contrast.twin_mistakes())
  scale = max(contrast.comparisons.size, max(tidy, twin))

  <Suspect name={shape.label} evidence={contrast.sign()}>
    <p>"Mistakes on {contrast.comparisons.size.with_noun("matched pair")}"</p>
    <Bar kind={:tidy} label="Tidy" part={tidy} whole={scale}>{tidy}</Bar>
    <Bar kind={kind} label={kind.label} part={twin} whole={scale}>{twin}</Bar>
    <p>
      "{kind.label} went worse in {contrast.times_worse()}, better in {contrast.times_better()}."
    </p>
    if latest_verdict(trials, shape) is some(entry) { <Ruling entry={entry}/> }
  </Suspect>
}

// There's no evidence either way if she climbed too few routes to compare.
view Suspect(name: Str, evidence: Evidence?, children: view()) {
  <div class="suspect">
    <h4>
      {name} " "
      <span class="badge" class.danger={evidence == :clear} class.warning={evidence == :hint}>
        {evidence?.label else "Too few climbs"}
      </span>
    </h4>
    children()
  </div>
}

view Bar(kind: Kind, label: Str, part: Int, whole: Int, children: view()) {
  <div class="bar kind-{kind.name}">
    <span>"{label} "</span>
    <span class="track">
      <span class="fill" style.width="{100 * part / max(whole, 1)}%"></span>
    </span>
    <strong>children()</strong>
  </div>
}
