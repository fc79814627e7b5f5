/* The picture is the middle 960 of its 1320 units, unless a short window needs the height. */
.pond { display: block; width: 100%; aspect-ratio: 2.4; border-radius: 16px; user-select: none; }

.morning {
  --sky-top: #8fd0ec; --sky-low: #fff1cf; --water-far: #86cfcd; --water-near: #23808c;
  --sun: #fffbe0; --leaf: #3f8a4f; --bark: #7a5233; --starlight: 0;
}

.dusk {
  --sky-top: #5a4a92; --sky-low: #ffab76; --water-far: #c9808a; --water-near: #3b3a6e;
  --sun: #ffe2a3; --leaf: #35594c; --bark: #5f3b30; --starlight: 0.25;
}

.night {
  --sky-top: #0b1533; --sky-low: #2b4a7c; --water-far: #24466e; --water-near: #0c1c38;
  --sun: #e3eeff; --leaf: #173a3f; --bark: #3a2d30; --starlight: 0.9;
}

text { text-anchor: middle; }

.duckling { cursor: pointer; }
.target { fill: transparent; }
.plate { fill: rgb(0 0 0 / 0.35); }
.name { fill: var(--tint); font-size: 14px; font-weight: 700; }
.duckling:hover .plate { fill: rgb(0 0 0 / 0.6); }
.duckling.selected .plate { fill: var(--tint); }
.selected .name { fill: var(--ink); }

.light { fill: none; stroke: var(--tint); stroke-width: 1.5; }
.light.lit { fill: var(--tint); filter: drop-shadow(0 0 4px var(--tint)); }
.light.boosted { fill: var(--primary); stroke: white; filter: drop-shadow(0 0 4px var(--primary)); }
.snore { fill: #f0dcb8; font-size: 14px; font-style: italic; opacity: 0.7; }

.gaze { fill: none; stroke: var(--tint); stroke-width: 2; stroke-dasharray: 1 6; stroke-linecap: round; }
.gaze.seen { stroke-width: 3; stroke-dasharray: none; filter: drop-shadow(0 0 2px rgb(0 0 0 / 0.5)); }

.wake { fill: rgb(0 0 0 / 0.12); stroke: rgb(255 255 255 / 0.5); stroke-width: 1.5; }
.splash ellipse { fill: none; stroke: white; stroke-width: 2; }
.splash circle { fill: white; }
.note { fill: var(--tint); stroke: rgb(0 0 0 / 0.35); stroke-width: 0.8; }

.call path { fill: #fffdf6; }
.call text { fill: var(--ink); font-size: 15px; font-weight: 700; }

/* That leaves room for eight lanes and a verdict of three lines. */
@media (min-width: 1001px) {
  .pond { max-height: max(265px, 100vh - 535px); }
}

/* A phone loses the picture's sides, so that the ducklings are larger. */
@media (max-width: 700px) {
  .pond { aspect-ratio: 2.2; }
  .name { font-size: 17px; }
}
