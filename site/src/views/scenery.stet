// The sky, the pond and the old tree. Their colors follow the time of day, in scenery.css.

const stars: List<(Int, Int)> = [
  (205, 232), (300, 216), (395, 240), (520, 222), (640, 236), (745, 214), (925, 205), (560, 12),
  (930, 160),
]

const leaves: List<(Int, Int, Int)> = [
  (20, 0, 70), (115, -12, 58), (215, -22, 52), (330, -26, 50), (690, -28, 50), (795, -16, 54),
  (900, 8, 66), (955, 78, 52), (-150, -10, 56), (-80, 6, 68), (1030, 20, 66), (1110, -14, 56),
]

const lilies: List<(Int, Int)> = [
  (300, 384), (640, 388), (905, 352), (868, 296), (455, 288), (-70, 376), (1060, 330),
]

pub view Scenery() {
  <defs>
    <linearGradient id="sky" x2="0" y2="1">
      <stop class="sky-top"/><stop class="sky-low" offset="1"/>
    </linearGradient>
    <linearGradient id="water" x2="0" y2="1">
      <stop class="water-far"/><stop class="water-near" offset="1"/>
    </linearGradient>
    <radialGradient id="hollow" cy="0.75" r="0.7">
      <stop stop-color="#4a2c18"/><stop stop-color="#1d100a" offset="1"/>
    </radialGradient>
    <clipPath id="waterline"><rect x="-60" y="-90" width="120" height="81"/></clipPath>
  </defs>
  <Distance/>
  <Water/>
  <Tree/>
}

view Distance() {
  <rect x="-180" width="1320" height="275" fill="url(#sky)"/>
  for (x, y) in stars key x { <circle class="star" cx={x} cy={y} r="1.3"/> }
  <circle class="sun halo" cx="838" cy="238" r="44"/>
  <circle class="sun" cx="838" cy="238" r="24"/>
  <path
    class="far-hills"
    d="M -180 238 Q -90 266 0 250 Q 150 222 300 248 T 580 246 T 800 258 T 960 236 T 1140 250 V 275 H -180 Z"
  />
  <path
    class="near-hills"
    d="M -180 262 L 0 258 Q 200 244 380 262 T 700 260 T 960 262 Q 1050 250 1140 260 V 275 H -180 Z"
  />
}

view Water() {
  <rect x="-180" y="272" width="1320" height="128" fill="url(#water)"/>
  <path
    class="glints"
    d="M 808 281 h 60 M 820 290 h 36 M 826 310 h 24 M 230 286 h 70 M 560 282 h 90 M 380 350 h 44 M 720 378 h 60 M 500 388 h 50"
  />
  for (x, y) in lilies key x {
    <path class="lily" d="M {x} {y} l 15 -5 a 22 7 0 1 0 6 4 Z"/>
  }
  <path
    class="blossom"
    d="M 900 350 q -12 -4 -11 -12 q 6 1 8 5 q -1 -8 3 -11 q 4 3 3 11 q 2 -4 8 -5 q 1 8 -11 12 Z"
  />
  <path
    class="reeds"
    d="M 928 400 q 0 -50 -8 -96 M 942 400 q 0 -70 4 -122 M 954 400 q 2 -40 8 -70 M 934 400 q -10 -34 -30 -24"
  />
  <path class="rushes" d="M 921 310 l -4 -22 M 946 284 l 2 -24"/>
}

view Tree() {
  <path class="bank" d="M 0 300 Q 110 292 168 316 Q 120 338 0 348 Q -90 354 -180 346 V 294 Z"/>
  <path
    class="bark"
    d="M 0 0 H 104 Q 112 44 190 44 Q 500 26 800 46 Q 880 50 960 14 V 62 Q 915 96 902 140 Q 888 202 800 204 Q 500 214 210 204 Q 122 204 112 256 Q 112 298 142 318 Q 96 322 78 310 Q 50 334 0 326 Q -40 332 -76 320 Q -30 280 -34 170 Q -36 70 -56 0 Z"
  />
  <path
    class="grain"
    d="M 30 60 q -10 90 4 220 M 62 30 q 22 90 -2 170 q -6 40 4 84 M 104 80 q -14 60 -6 110 M 230 54 q 140 -9 250 -9 M 560 45 q 120 2 210 10 M 890 84 q 22 -22 52 -38"
  />
  <rect class="lip" x="140" y="62" width="736" height="112" rx="54" fill="url(#hollow)"/>
  <path class="straw" d="M 186 168 H 834"/>
  for (x, y, size) in leaves key x {
    <circle class="leaves" cx={x} cy={y} r={size}/>
    <circle class="leaves lit" cx={x + size / 2} cy={y - 6} r={size * 3 / 4}/>
  }
}
