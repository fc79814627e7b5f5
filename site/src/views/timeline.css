.timeline {
  display: grid;
  grid-template: 66px auto / 6rem minmax(0, 1fr);
  column-gap: 0.5rem;
}

.pager { display: flex; flex-wrap: wrap; align-content: start; }
.pager h2 { flex-basis: 100%; margin: 0; font-size: 1.05rem; }

.names { grid-area: 2 / 1; gap: 0; margin: 0; padding: 0; }
.names :global(li) { height: 24px; min-height: 0; gap: 2px; margin: 0; padding: 0; border: 0; background: none; }
.names :global(button) { width: 24px; height: 24px; min-height: 0; padding: 4px 7px; opacity: 0.6; }
.lane-name { font-size: 0.85rem; color: var(--tint); }
.lane-name.selected { font-weight: 700; }

.chart { grid-area: 1 / 2 / 3; width: 100%; overflow: visible; user-select: none; cursor: pointer; }
.hint { grid-area: 1 / 2; place-self: start end; margin: 0.4rem; padding: 0.2rem 0.7rem; border-radius: 999px; background: var(--accent); font-size: 0.85rem; pointer-events: none; }
.bar-line { stroke: rgb(255 255 255 / 0.04); }
.bar-line.strong { stroke: rgb(255 255 255 / 0.14); }
.bar-number { fill: var(--muted-foreground); font-size: 11px; }
.wave rect { fill: var(--tint); }
.playhead { stroke: white; stroke-width: 2; stroke-linecap: round; filter: drop-shadow(0 0 3px black); }

.silence { fill: rgb(255 255 255 / 0.04); }
.silence-label { fill: var(--muted-foreground); font-size: 13px; font-style: italic; }

.passage { fill: var(--passage); opacity: 0.09; }
.passage-ruler { fill: var(--passage); opacity: 0.25; }

@media (forced-colors: active) {
  .names :global(button) { color: CanvasText; opacity: 1; --sortable-dots: CanvasText; }
  .bar-line, .bar-line.strong { stroke: CanvasText; opacity: 0.06; }
  .bar-line.strong { opacity: 0.2; }
  .bar-number, .silence-label { fill: CanvasText; }
  .wave rect { fill: var(--forced-tint); }
  .playhead { stroke: CanvasText; filter: none; }
  .silence { fill: CanvasText; opacity: 0.08; }
  .passage, .passage-ruler { fill: Highlight; }
}
