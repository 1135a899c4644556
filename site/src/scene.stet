// The cliff, with the ibex and the climber on it.
import ./cliff
import ./climb { Climb, Direction }
import ./demo
import ./figures { Climber, Ibex }
import ./fingers { Fingers }
import ./geometry { Point }
import ./hopper { Hopper }
import ./ibex
import ./ledges { Ledges }
import ./phases
import ./scenery { Scenery }
import ./screens

// She stands beside the ibex's place.
const in_meadow = Point { x: cliff.meadow.x - 70, y: cliff.meadow.y }
const on_summit = Point { x: cliff.summit.x - 62, y: cliff.summit.y }

fn start_of(direction: Direction) -> Point {
  if direction == :up { in_meadow } else { on_summit }
}

fn end_of(direction: Direction) -> Point {
  if direction == :up { on_summit } else { in_meadow }
}

fn trail_of(climb: Climb) -> List<Point> {
  [start_of(climb.direction)] + climb.taps.map(ledge => cliff.position(ledge))
}

pub view Scene() {
  // A finger leaves its hover behind, and showing that would mark a ledge that she has visited.
  var shows_hover = false

  // After a stroll the ibex always faces one way, or it would show which side its last ledge was
  // on.
  live is_strolling = screens.phase == :watching or demo.is_running

  // Out of her turn, the ledges can't be clicked, hovered over or focused.
  <div
    class="scene"
    role="presentation"
    class.shows-hover={@shows_hover}
    class.shows-cursor={ledges.shows_cursor}
    inert={screens.phase != :climbing}
    on.pointerover={@shows_hover = not (event.touch or event.pen)}
    on.click={ledges.hide_cursor()}
  >
    <svg
      role="group"
      aria-label="The cliff"
      viewBox="0 0 {cliff.width} {cliff.height}"
      preserveAspectRatio="xMidYMax meet"
    >
      <Scenery/>
      <Ledges on.tap={phases.tap(value)}/>
      if phases.has_tapped { <Goal/> }
      <Hopper id="ibex" key={ibex.stroll_number} trail={ibex.trail} is_waiting={not @is_strolling}>
        <Ibex/>
      </Hopper>
      <Player/>
    </svg>
  </div>
  if screens.phase == :climbing { <Fingers/> }
  <p id="commentary" class="sr-only" aria-live="assertive">
    if screens.phase == :watching and ibex.ledge is some(ledge) { {ledges.name_of(ledge)} }
    if screens.phase == :climbing { "Your turn" }
  </p>
}

// She taps the summit or the meadow to end her answer.
view Goal() {
  is_up = screens.direction == :up

  <g
    class="goal"
    role="button"
    tabindex="0"
    aria-label={if is_up { "The summit" } else { "The meadow" }}
    transform="translate({cliff.summit.x} {if is_up { 154 } else { 786 }})"
    on.click={phases.finish()}
    on.keydown={if ledges.is_press(event) { phases.finish() }}
  >
    <rect
      class="reach"
      x="-120"
      y={if is_up { -130 } else { -40 }}
      width="240"
      height={if is_up { 156 } else { 74 }}
    />
    <rect class="sign" x="-76" y="-22" width="152" height="44" rx="22"/>
    <text y="7">
      if is_up { "Top out" } else { "Step off" }
    </text>
  </g>
}

view Player() {
  climb = screens.attempt?.climb
  is_judged = screens.phase == :finishing or screens.phase == :reviewing
  has_fallen = is_judged and climb?.is_clean() == false
  has_arrived = is_judged and not has_fallen
  so_far = climb.map(current => trail_of(current)) else [start_of(screens.direction)]
  trail = if has_arrived { so_far + [end_of(screens.direction)] } else { so_far }

  // She reappears at her start for each route, but not for the strolls on the first screen.
  start_number = if climb is none { 0 } else { ibex.stroll_number }

  <Hopper id="climber" key={(start_number, screens.direction)} trail={trail}>
    if has_fallen {
      <g class="swinging">
        <path class="rope" d="M 0 6 V 66"/>
        <g class="falling"><Climber/></g>
      </g>
    } else {
      <g class.cheering={has_arrived} class.teetering={phases.has_tapped}><Climber/></g>
    }
  </Hopper>
}
