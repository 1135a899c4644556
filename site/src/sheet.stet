// The sheets of paper that cover the cliff: a route card, and the logbook.
import icons { Icon }
import locale
import widgets/dialog
import widgets/toasts
import ./card { Card }
import ./game
import ./history { History }
import ./logbook { Entry }

pub view CardSheet(entry: Entry) {
  <Paper label="Route card">
    <p class="eyebrow">"Route card · {locale.moment_date(entry.ended)}"</p>
    <Card outing={entry.outing}/>
    <footer>
      if game.underway is none {
        <button class="primary" on.click={game.start_climb()}>"Climb again"</button>
      } else {
        <button class="primary" on.click={game.set_out()}>"Back to the cliff"</button>
      }
      <button on.click={await share(entry)}>
        <Icon name={icons.clipboard_copy}/>"Copy as text"
      </button>
    </footer>
  </Paper>
}

fn share(entry: Entry) {
  if await Clipboard.write(card.as_text(entry.outing)) {
    toasts.show("Your card is ready to paste.", kind: :success)
  } else {
    toasts.show("This browser wouldn't copy it.", kind: :error)
  }
}

pub view LogbookSheet() {
  <Paper label="Your logbook">
    <p class="eyebrow">"Your logbook"</p>
    <Damage/>
    <History entries={logbook.outing_shelf.entries} on.open={game.open_card(value)}/>
    <footer>
      <button class="primary" on.click={game.set_out()}>"Back to the cliff"</button>
      if logbook.outing_shelf.has_anything {
        <button class="ghost" on.click={await ask_to_erase()}>"Erase logbook"</button>
      }
    </footer>
  </Paper>
}

view Damage() {
  if logbook.outing_shelf.has_unreadable_text {
    part = if logbook.outing_shelf.entries.is_empty() {
      "The logbook"
    } else {
      "An older part of the logbook"
    }
    <p class="alert warning">"{part} couldn't be read."</p>
  }

  if logbook.outing_shelf.damaged_count > 0 {
    <p class="alert warning">
      "{logbook.outing_shelf.damaged_count.with_noun("outing")} couldn't be read."
    </p>
  }
}

fn ask_to_erase() {
  if await dialog.confirm(
    "Erase every outing in your logbook?",
    accept: "Erase",
    is_destructive: true,
  ) {
    game.erase_logbook()
  }
}

view Paper(label: Str, children: view()) {
  <div class="desk">
    <article class="paper" aria-label={label} tabindex="-1" autofocus>children()</article>
  </div>
}
