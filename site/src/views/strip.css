.strip { display: block; width: 100%; overflow: visible; user-select: none; cursor: pointer; touch-action: pan-y pinch-zoom; }
.strip:focus-visible { outline: 2px solid white; outline-offset: 2px; }

.day-hint { position: absolute; top: 0.1rem; left: 8.5rem; margin: 0; padding: 0.2rem 0.7rem; border-radius: 999px; background: var(--accent); font-size: 0.85rem; pointer-events: none; }

.day-ground { fill: rgb(95 220 196 / 0.07); }
.day-silence { fill: rgb(255 255 255 / 0.1); }
.day-swimmers { fill: #5fdcc4; opacity: 0.8; }
.day-number { fill: var(--muted-foreground); font-size: 10px; }
.day-passage { fill: var(--passage); fill-opacity: 0.3; stroke: var(--passage); }
.day-in-view { fill: none; stroke: rgb(255 255 255 / 0.6); }
.day-boost { fill: var(--ink); stroke: var(--primary); stroke-width: 2; }
.day-playhead { stroke: white; stroke-width: 2; stroke-linecap: round; }

@media (forced-colors: active) {
  .strip:focus-visible { outline-color: CanvasText; }
  .day-ground { fill: CanvasText; opacity: 0.07; }
  .day-silence { fill: CanvasText; opacity: 0.1; }
  .day-swimmers { fill: CanvasText; opacity: 0.6; }
  .day-number { fill: CanvasText; }
  .day-passage { fill: Highlight; stroke: Highlight; }
  .day-in-view, .day-playhead { stroke: CanvasText; stroke-width: 2; }
}
