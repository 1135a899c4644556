import icons { Icon }
import widgets/dialog
import ./game
import ./guide { Guide }
import ./keys
import ./scene { Scene }
import ./sheet { Sheet }

view Page() {
  <div class="world" class.evening={game.direction == :down} on.keydown={keys.press(event)}>
    <Header/>
    <main>
      <Scene/>
      if game.screen is :card(outing) {
        <Sheet outing={outing}/>
      } else {
        <Guide/>
      }
    </main>
    <dialog.ConfirmDialog/>
  </div>
}

view Header() {
  <header>
    <h1>"Follow the Ibex"</h1>
    if game.underway is not none {
      <button class="ghost" aria-label="End outing" on.click={game.ask_to_stop()}>
        <Icon name={icons.flag}/><span class="wide-only">"End outing"</span>
      </button>
    }
  </header>
}
