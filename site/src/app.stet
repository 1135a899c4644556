import ./game
import ./guide { Guide }
import ./scene { Scene }

view Page() {
  <div class="world" class.evening={game.direction == :down}>
    <header><h1>"Follow the Ibex"</h1></header>
    <main>
      <Scene/>
      <Guide/>
    </main>
  </div>
}
