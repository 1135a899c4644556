import ./game
import ./guide { Guide }
import ./scene { Scene }
import ./sheet { Sheet }

view Page() {
  <div class="world" class.evening={game.direction == :down}>
    <header><h1>"Follow the Ibex"</h1></header>
    <main>
      <Scene/>
      if game.screen == :card and game.outing is some(outing) {
        <Sheet outing={outing}/>
      } else {
        <Guide/>
      }
    </main>
  </div>
}
