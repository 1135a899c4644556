// The backdrop, which never changes. It runs far past the cliff's own box, to fill any window.
import random

const outline = "M -210 800 L -128 694 L -96 566 L -46 476 L -28 344 L 8 296 L 34 214 L 98 184"
  + " L 150 170 L 204 146 L 236 118 H 404 L 432 142 L 492 156 L 560 196 L 610 222 L 632 322"
  + " L 670 380 L 692 502 L 746 600 L 772 702 L 860 800 Z"

const shade_count = 5
const facets = cut_facets()
const far_range = ridge(seed: 11, top: 250, step: 150)
const near_range = ridge(seed: 4, top: 470, step: 110)

// Each is how far across it stands, how far down, and its size.
const pines = [
  (-620, 772, 1.2), (-560, 780, 0.8), (-400, 774, 1.0), (-300, 778, 1.5), (-236, 786, 1.1),
  (-150, 796, 1.35), (-84, 792, 0.9), (-30, 806, 0.7), (676, 804, 0.75), (738, 796, 1.25),
  (812, 788, 0.95), (890, 782, 1.5), (980, 776, 1.0), (1160, 774, 1.3), (1230, 780, 0.9),
]

// Cuts the rock face into triangles, and gives a path of them for each shade. The light is from the
// left, so they darken toward the right.
fn cut_facets() -> List<Text> {
  var rng = random.new(5)
  corners = List.filled_by(9, row => List.filled_by(14, column => {
    (column * 92 - 280 + rng.below(64), row * 104 + 20 + rng.below(70))
  }))

  var paths = List.filled(shade_count, Text())
  for row in 0..8 {
    for column in 0..13 {
      (a, b) = (corners[row][column], corners[row + 1][column + 1])
      for c in [corners[row][column + 1], corners[row + 1][column]] {
        shade = ((column + rng.below(7)) / 4).clamp(0, shade_count - 1)
        paths[shade].add("M{a.0} {a.1}L{b.0} {b.1}L{c.0} {c.1}Z")
      }
    }
  }

  paths
}

// A range of mountains, as its outline and the sunlit side of each peak.
data Ridge { outline: Text, light: Text }

fn ridge(seed: Int, top: Int, step: Int) -> Ridge {
  var rng = random.new(seed)
  var shape = "M -2000 900", light = "", x = -2000
  while x < 2600 {
    (col, peak) = (top + 150 + rng.below(50), top + rng.below(110))
    peak_x = x + step / 2 + rng.below(step)
    shape.add(" L {x} {col} L {peak_x} {peak}")
    light.add("M {x} {col} L {peak_x} {peak} l -14 62 l 22 30 L {(x + peak_x) / 2} {col + 70} Z")
    x = peak_x + step / 2 + rng.below(step)
  }

  Ridge { outline: "{shape} L {x} 900 Z", light }
}

pub view Scenery() {
  <g aria-hidden="true">
    <circle class="halo" cx="10" cy="176" r="88"/>
    <circle class="sun" cx="10" cy="176" r="54"/>
    <Cloud x={-420} y={170}/>
    <Cloud x={560} y={84}/>
    <Cloud x={1010} y={200}/>
    <path class="far-range" d={far_range.outline}/>
    <path class="far-light" d={far_range.light}/>
    <path class="near-range" d={near_range.outline}/>
    <path class="near-light" d={near_range.light}/>
    <Rock/>
    <path class="meadow" d="M -2000 750 L -200 766 Q 320 752 840 768 L 2600 750 V 1600 H -2000 Z"/>
    <path
      class="near-meadow"
      d="M -2000 790 Q -400 780 0 806 T 640 804 T 2600 790 V 1600 H -2000 Z"
    />
    for i, (x, y, size) in pines key i {
      <g transform="translate({x} {y}) scale({size})">
        <path
          class="pine"
          d="M 0 -110 L 18 -72 H 10 L 27 -40 H 17 L 35 -8 H 4 V 0 H -4 V -8 H -35 L -17 -40 H -27 L -10 -72 H -18 Z"
        />
        <path class="pine-light" d="M 0 -110 V -8 H -35 L -17 -40 H -27 L -10 -72 H -18 Z"/>
      </g>
    }
  </g>
}

view Rock() {
  <clipPath id="rock-face"><path d={outline}/></clipPath>
  <g clip-path="url(#rock-face)">
    <path class="shade-2" d={outline}/>
    for shade, triangles in facets key shade { <path class="shade-{shade}" d={triangles}/> }
    <path
      class="snow"
      d="M 140 176 L 236 110 H 404 L 500 160 L 452 166 L 428 158 L 392 176 L 362 146 L 324 164 L 288 144 L 250 172 L 226 156 L 192 178 Z"
    />
  </g>
}

view Cloud(x: Int, y: Int) {
  <path
    class="cloud"
    d="M {x} {y} h 170 a 20 20 0 0 0 -26 -24 a 34 34 0 0 0 -62 -12 a 26 26 0 0 0 -44 14 a 24 24 0 0 0 -38 22 Z"
  />
}
