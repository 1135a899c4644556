// Explains the game, and how its routes are matched.
import random
import widgets/dialog
import widgets/shortcuts
import ./keys
import ./setter
import ./sketch { Thumbnail }
import ./trial { lead_to_convict, most_pairs, times_better_to_clear }
import ./trio { Kind, Trio }

const example = example_trio()

fn example_trio() -> Trio {
  var rng = random.new(2)
  setter.set_trio(6, edit rng)
}

table description(kind: Kind) -> Str {
  :tidy    => "Never crosses itself"
  :tangled => "Just as far, but crosses itself"
  :leaping => "Takes leaps of 7 m or more"
}

pub view Help(on.close) {
  <dialog.Dialog aria-label="How it works" on.close={on.close()}>
    <div class="help">
      <h2 tabindex="-1" autofocus>"How it works"</h2>
      <p>
        "Watch the ibex, tap the same ledges in the same order, and then top out. Each round has three routes with exactly the same number of hops, in a shuffled order."
      </p>
      <div class="examples">
        for kind in Kind.all {
          <figure class="kind-{kind.name}">
            <Thumbnail route={example.route(kind)} label="A {kind.name} route"/>
            <figcaption><strong>{kind.label}</strong> " {description(kind)}"</figcaption>
          </figure>
        }
      </div>
      <p>
        "Climb any of them cleanly, and the next round has one more ledge, up to {trio.longest}. Fall from them all, and you turn around, to retrace tidy and tangled routes downward."
      </p>
      <p>
        "Your answer is lined up with the route before it's marked. A skipped ledge is one mistake, and so is an extra one, a wrong one, or a swap of two neighbors."
      </p>
      <p>
        "After an outing, you can put crossings or long leaps on trial. You climb pairs at your own level, each a tidy route and its twin. The shape is blamed once the twin has gone worse {lead_to_convict} more times than it has gone better. There's no case if it goes better {times_better_to_clear} times, or can't get that lead within {most_pairs} pairs."
      </p>
      <p>
        "The Pace button sets how far apart the ibex's leaps are: 1.5 seconds at Gentle, 1 at Steady and 0.7 at Brisk. Routes that are compared share a pace, so a change in the middle of a round or a pair waits for the next. Your card says which pace you climbed at."
      </p>
      <div class="wide-only">
        <p>"The arrow keys move among the ledges, and Enter taps one."</p>
        <shortcuts.Sheet commands={keys.commands}/>
      </div>
      <button class="primary" on.click={on.close()}>"Got it"</button>
    </div>
  </dialog.Dialog>
}
