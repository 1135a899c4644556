// The sheet of paper that covers the cliff once an outing is over.
import ./card { Card }
import ./game
import ./outing { Outing }

pub view Sheet(outing: Outing) {
  <div class="desk">
    <article class="paper" aria-label="Route card" tabindex="-1" autofocus>
      <p class="eyebrow">"Route card"</p>
      <Card outing={outing}/>
      <footer><button class="primary" on.click={game.start_climb()}>"Climb again"</button></footer>
    </article>
  </div>
}
