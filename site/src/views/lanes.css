.swim { fill: var(--tint); }
.track { fill: transparent; }
.selected .track { fill: rgb(255 255 255 / 0.06); }
.rest { stroke: var(--tint); stroke-width: 2; stroke-dasharray: 2 3; opacity: 0.6; }
.jump { fill: var(--ink); }
.dares line { stroke: white; stroke-linecap: round; opacity: 0.16; }
.dares.selected line { stroke-width: 1.5; opacity: 0.9; }

[class^="badge-"] text { fill: var(--primary); font-size: 10.5px; font-weight: 700; text-anchor: middle; }
[class^="badge-"] circle { fill: var(--ink); stroke: var(--primary); stroke-width: 1.5; }
.badge-given circle { fill: var(--primary); stroke: var(--ink); }
.badge-given text { fill: var(--ink); }
.badge-idle { opacity: 0.5; }
.badge-suggested circle { stroke-dasharray: 3 2.2; }

@media (forced-colors: active) {
  .swim { fill: var(--forced-tint); }
  .selected .track { fill: CanvasText; opacity: 0.08; }
  .rest { stroke: var(--forced-tint); opacity: 1; }
  .jump { fill: Canvas; }
  .dares line { stroke: CanvasText; }
}
