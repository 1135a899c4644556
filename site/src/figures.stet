// The ibex and the climber. Each is drawn standing at the origin, facing right.

pub view Ibex() {
  <g class="ibex">
    <path class="hind leg far" d="M -13 -28 l -5 13 l 3 13"/>
    <path class="fore leg far" d="M 9 -28 l 1 13 l -2 13"/>
    <path class="dark" d="M -26 -43 q -8 -2 -9 -10 q 8 1 13 6 Z"/>
    <path class="hind leg" d="M -20 -30 l -6 15 l 3 13"/>
    <path class="fore leg" d="M 16 -28 l 2 13 l -1 13"/>
    <path
      class="coat"
      d="M -28 -37 C -27 -47 -14 -48 -3 -46 C 5 -46 9 -51 15 -59 L 27 -53 C 28 -42 26 -31 20 -23 C 10 -18 -5 -23 -13 -23 L -21 -18 C -28 -22 -29 -30 -28 -37 Z"
    />
    <path class="belly" d="M -13 -23 C -8 -31 6 -29 13 -21 C 4 -20 -5 -23 -13 -23 Z"/>
    <g class="head">
      <path class="horn far" d="M 29 -62 C 34 -88 8 -103 -9 -80 C 6 -92 23 -82 22 -63 Z"/>
      <path class="dark" d="M 29 -49 l 2 12 l 6 -11 Z"/>
      <path
        class="coat"
        d="M 14 -58 C 16 -66 25 -67 30 -62 L 41 -53 C 42 -48 38 -46 34 -47 L 22 -49 Z"
      />
      <path class="horn" d="M 26 -63 C 27 -90 -4 -102 -20 -70 C -4 -89 17 -82 17 -62 Z"/>
      <path class="ridges" d="M 21.5 -66 C 20 -84 4 -91 -9 -83"/>
      <path class="dark" d="M 18 -60 q -7 -5 -13 -2 q 5 6 13 5 Z"/>
      <circle class="eye" cx="28" cy="-57.5" r="1.7"/>
      <circle class="eye" cx="40" cy="-51.5" r="1.5"/>
    </g>
  </g>
}

pub view Climber() {
  <g class="climber">
    <path class="arm far" d="M 3 -39 l 10 -4 l 5 -10"/>
    <path class="trousers" d="M -3 -22 l -3 10 l -3 9 M 2 -22 l 7 8 l -1 11"/>
    <path class="boots" d="M -10 -2 h 6 M 7 -2 h 6"/>
    <rect class="pack" x="-19" y="-44" width="13" height="22" rx="5"/>
    <circle class="coil" cx="-15" cy="-30" r="6"/>
    <rect class="jacket" x="-9" y="-45" width="18" height="26" rx="7"/>
    <path class="hair" d="M -5 -54 q -11 -1 -12 9 q 9 1 14 -5 Z"/>
    <circle class="face" cx="2" cy="-52" r="8"/>
    <circle class="eye" cx="6.5" cy="-51" r="1.1"/>
    <path class="helmet" d="M -7.5 -52 a 9.5 10 0 0 1 19 -3 l 2 1 Z"/>
    <path class="arm" d="M 0 -39 l 5 10 l 10 -2"/>
  </g>
}
