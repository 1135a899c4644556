import ./game
import ./guide { Guide }
import ./keys
import ./scene { Scene }
import ./sheet { Sheet }

view Page() {
  <div class="world" class.evening={game.direction == :down} on.keydown={keys.press(event)}>
    <header><h1>"Follow the Ibex"</h1></header>
    <main>
      <Scene/>
      if game.screen == :card and game.outing is some(outing) {
        <Sheet outing={outing}/>
      } else {
        <Guide/>
      }
    </main>
  </div>
}
