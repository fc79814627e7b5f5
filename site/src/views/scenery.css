stop { transition: stop-color 0.8s; }
path, circle { transition: fill 0.8s, opacity 0.8s; }

.sky-top { stop-color: var(--sky-top); }
.sky-low { stop-color: var(--sky-low); }
.water-far { stop-color: var(--water-far); }
.water-near { stop-color: var(--water-near); }
.star { fill: white; opacity: var(--starlight); }
.sun { fill: var(--sun); }
.halo { opacity: 0.25; }
.far-hills { fill: color-mix(in srgb, var(--leaf) 35%, var(--sky-low)); }
.near-hills { fill: color-mix(in srgb, var(--leaf) 70%, var(--sky-low)); }
.bank, .leaves { fill: var(--leaf); }
.lit, .lily { fill: color-mix(in srgb, var(--leaf) 82%, var(--sun)); }
.blossom { fill: #ffd3e2; }
.bark { fill: var(--bark); }
.lip { stroke: color-mix(in srgb, var(--bark) 72%, #f0c48a); stroke-width: 7; }

.glints, .grain, .reeds, .rushes, .straw { fill: none; stroke-linecap: round; }
.glints { stroke: var(--sun); stroke-width: 2; opacity: 0.3; }
.grain { stroke: black; stroke-width: 3; opacity: 0.14; }
.reeds { stroke: var(--leaf); stroke-width: 4; }
.rushes { stroke: var(--bark); stroke-width: 9; }
.straw { stroke: #b98d4a; stroke-width: 5; stroke-dasharray: 17 6 7 5; opacity: 0.7; }
