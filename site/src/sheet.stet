// The sheets of paper that cover the cliff: an outing's or a trial's card, and the logbook.
import icons { Icon }
import locale
import widgets/dialog
import widgets/toasts
import ./card { Card }
import ./game
import ./history { History }
import ./logbook { Entry, TrialEntry }
import ./logging
import ./screens
import ./starting
import ./trial_card { TrialCard }

pub view CardSheet(entry: Entry) {
  <Paper label="Route card">
    <p class="eyebrow">"Route card · {locale.moment_date(entry.ended)}"</p>
    <Card outing={entry.outing}/>
    <footer>
      if game.underway is none {
        <button class="primary" on.click={starting.start_next_route()}>"Climb again"</button>
      } else {
        <button class="primary" on.click={screens.open_first_screen()}>"Back to the cliff"</button>
      }
      <CopyButton text={card.as_text(entry.outing)}/>
    </footer>
  </Paper>
}

pub view TrialSheet(entry: TrialEntry) {
  <Paper label="Trial card">
    <p class="eyebrow">"Trial of {entry.trial.suspect.noun} · {locale.moment_date(entry.ended)}"</p>
    <TrialCard trial={entry.trial}/>
    <footer>
      <button class="primary" on.click={screens.open_first_screen()}>"Back to the cliff"</button>
      <CopyButton text={trial_card.as_text(entry.trial)}/>
    </footer>
  </Paper>
}

view CopyButton(text: Str) {
  <button on.click={await share(text)}><Icon name={icons.clipboard_copy}/>"Copy as text"</button>
}

fn share(text: Str) {
  if await Clipboard.write(text) {
    toasts.show("Your card is ready to paste.", kind: :success)
  } else {
    toasts.show("This browser wouldn't copy it.", kind: :error)
  }
}

pub view LogbookSheet() {
  <Paper label="Your logbook">
    <p class="eyebrow">"Your logbook"</p>
    <Damage/>
    <History
      entries={logging.outings}
      trials={logging.trials}
      on.open={screens.open(:card(value))}
    />
    <footer>
      <button class="primary" on.click={screens.open_first_screen()}>"Back to the cliff"</button>
      if logbook.has_anything or not logging.outings.is_empty() or not logging.trials.is_empty() {
        <button class="ghost" on.click={await ask_to_erase()}>"Erase logbook"</button>
      }
    </footer>
  </Paper>
}

view Damage() {
  if logbook.outing_shelf.has_unreadable_text {
    part = if not logging.outings.is_empty() {
      "An older part of the logbook"
    } else if logging.trials.is_empty() {
      "The logbook"
    } else {
      "The outings in the logbook"
    }

    <Unread what={part}/>
  }

  if logbook.trial_shelf.has_unreadable_text {
    part = if logging.trials.is_empty() { "The trials" } else { "Some older trials" }
    <Unread what="{part} in the logbook"/>
  }

  (outings, trials) = (logbook.outing_shelf.damaged_count, logbook.trial_shelf.damaged_count)

  if outings > 0 { <Unread what={outings.with_noun("outing")}/> }
  if trials > 0 { <Unread what={trials.with_noun("trial")}/> }
}

view Unread(what: Str) {
  <p class="alert warning">"{what} couldn't be read."</p>
}

fn ask_to_erase() {
  if await dialog.confirm(
    "Erase every outing and trial in your logbook?",
    accept: "Erase",
    is_destructive: true,
  ) {
    logging.erase_all()
  }
}

view Paper(label: Str, children: view()) {
  <div class="desk">
    <article class="paper" aria-label={label} tabindex="-1" autofocus>children()</article>
  </div>
}
