import icons { Icon }
import widgets/dialog
import widgets/toasts
import ./game
import ./guide { Guide }
import ./keys
import ./logbook
import ./scene { Scene }
import ./sheet { CardSheet, LogbookSheet }

// The logbook is only ever erased after she has said yes.
claim before logbook.erase() { dialog.confirm returned true }

view Page() {
  <div class="world" class.evening={game.direction == :down} on.keydown={keys.press(event)}>
    <Header/>
    <main>
      <Scene/>
      match game.screen {
        :card(entry) => <CardSheet entry={entry}/>
        :logbook => <LogbookSheet/>
        else => <Guide/>
      }
    </main>
    <dialog.ConfirmDialog/>
    <toasts.ToastList/>
  </div>
}

view Header() {
  <header>
    <h1>"Follow the Ibex"</h1>
    if game.underway is not none {
      <button class="ghost" aria-label="End outing" on.click={game.ask_to_stop()}>
        <Icon name={icons.flag}/><span class="wide-only">"End outing"</span>
      </button>
    }
    if game.attempt is none and game.screen != :logbook {
      <button class="ghost" aria-label="Logbook" on.click={game.open_logbook()}>
        <Icon name={icons.book_open}/><span class="wide-only">"Logbook"</span>
      </button>
    }
  </header>
}
