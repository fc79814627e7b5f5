.down { fill: #ffdf6b; }
.wing { fill: #f2bb3f; transform-origin: 4px -24px; }
.beak { fill: #ff8f3c; }
.lower { fill: #e8702a; transform-origin: 21px -43px; }
.cheek { fill: #ffb36b; opacity: 0.7; }
.eye { fill: #2b1d12; }
.cap { fill: var(--tint); stroke: rgb(0 0 0 / 0.22); stroke-width: 1; }
.head { transform-origin: 8px -34px; transition: transform 90ms; }

.feet, .lid, .scarf, .flash { fill: none; stroke-linecap: round; stroke-linejoin: round; }
.feet { stroke: #ff8f3c; stroke-width: 3; }
.scarf { stroke: var(--tint); stroke-width: 7; }
.lid { display: none; stroke: #2b1d12; stroke-width: 1.6; }

.singing .head { transform: rotate(-14deg); }
.singing .lower { transform: rotate(32deg); }

.resting { opacity: 0.62; }
.resting .head { transform: translate(-2px, 9px) rotate(14deg); }
.resting .eye, .resting .feet { display: none; }
.resting .lid { display: inline; }
.waking { opacity: 0.8; }
.waking .head { transform: translate(-1px, 4px) rotate(8deg); }

.swimming { clip-path: url(#waterline); }
.falling .wing, .flying .wing { transform: rotate(65deg) scale(1.25); }

.plumage { fill: #c9ab86; }
.feathers { fill: #96765a; }
.flash { stroke: #58b7d8; stroke-width: 6; }
.eye-ring { fill: #f7efe0; }
.ripple { fill: rgb(0 0 0 / 0.12); stroke: rgb(255 255 255 / 0.5); stroke-width: 1.5; }
