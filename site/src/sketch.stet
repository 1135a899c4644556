// A climb as a guidebook would sketch it. It's drawn on paper, and never on the cliff itself.
import ./cliff { Ledge }
import ./climb { Climb }
import ./route { Route }

// The route is numbered in the order that she should tap it. Her own path is dashed, if it differs.
pub view Sketch(climb: Climb) {
  wanted = climb.wanted()

  <Frame label="The route, with your path over it">
    <polyline class="route" points={points_of(wanted)}/>
    if not climb.is_clean() { <polyline class="taken" points={points_of(climb.taps)}/> }
    for ledge in cliff.ledges {
      at = cliff.position(ledge)
      if wanted.find(ledge) is some(place) {
        <g
          class="stop"
          class.skipped={not climb.taps.has(ledge)}
          transform="translate({at.x} {at.y})"
        >
          <circle r="29"/>
          <text y="12">{place + 1}</text>
        </g>
      } else if climb.taps.has(ledge) {
        <path class="stray" d="M {at.x - 15} {at.y - 15} l 30 30 m 0 -30 l -30 30"/>
      }
    }
  </Frame>
}

// Just the shape of a route, to be drawn small.
pub view Thumbnail(route: Route, label: Str) {
  <Frame label={label}><polyline class="route bold" points={points_of(route.ledges)}/></Frame>
}

view Frame(label: Str, children: view()) {
  <svg class="sketch" role="img" aria-label={label} viewBox="20 186 600 550">
    for ledge in cliff.ledges {
      at = cliff.position(ledge)
      <path class="shelf" d="M {at.x - 22} {at.y} h 44"/>
    }
    children()
  </svg>
}

fn points_of(ledges: [Ledge]) -> Text {
  ledges.map(ledge => "{cliff.position(ledge).x},{cliff.position(ledge).y}").join(" ")
}
