// Moves a figure about the cliff. The styles do the animation.
import ./geometry { Point }

// Stands its children at the end of the trail, and makes them hop whenever that changes. They
// face the way that they last hopped, or to the right if they're waiting.
pub view Hopper(trail: [Point], children: view(), is_waiting: Bool = false, ...g) {
  here = trail.last() else return
  before = trail.get(trail.size - 2) else here

  <g class="hopper" style.transform="translate({here.x}px, {here.y}px)" ...>
    <g class.facing-left={here.x < before.x and not is_waiting}>
      <g key={trail.size} class.hopping={trail.size > 1} class.dropping={here.y > before.y}>
        children()
      </g>
    </g>
  </g>
}
