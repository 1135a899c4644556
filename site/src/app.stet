import ./cliff
import ./figures { Climber, Ibex }
import ./ledges { Ledges }
import ./scenery { Scenery }

view Page() {
  <main class="world">
    <svg
      class="scene"
      viewBox="0 0 {cliff.width} {cliff.height}"
      preserveAspectRatio="xMidYMax meet"
    >
      <Scenery/>
      <Ledges on.tap={}/>
      <g transform="translate({cliff.summit.x} {cliff.summit.y})"><Ibex/></g>
      <g transform="translate({cliff.meadow.x} {cliff.meadow.y})"><Climber/></g>
    </svg>
  </main>
}
