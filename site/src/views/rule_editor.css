.setting { display: grid; grid-template-columns: 4.4rem minmax(0, 1fr); align-items: center; }
.setting > span { font-size: 0.9rem; font-weight: 700; line-height: 1.1; }
.setting > span small { display: block; color: var(--muted-foreground); font-size: 0.75rem; font-weight: 400; }

.chips { display: flex; flex-wrap: wrap; gap: 4px; }
.numbers { display: grid; grid-template-columns: repeat(8, 1fr); gap: 3px; }

/* Each field is invisible and covers its label, which is what's seen. */
.watch, .pick { position: relative; display: block; font-size: 0.85rem; text-align: center; }
input { position: absolute; inset: 0; width: 100%; height: 100%; margin: 0; opacity: 0; cursor: pointer; }
label:has(:focus-visible) { outline: 2px solid white; outline-offset: 1px; }
label:hover { filter: brightness(1.25); }

.watch { padding: 0 0.6rem; border-radius: 999px; background: var(--muted); color: var(--tint); line-height: 1.7rem; }
.pick { border-radius: 6px; background: var(--muted); color: var(--muted-foreground); line-height: 1.9rem; }
.pick.below { background: color-mix(in srgb, var(--tint) 25%, var(--muted)); color: var(--foreground); }
.watch:has(:checked), .pick:has(:checked) { background: var(--tint); color: var(--ink); }

@media (forced-colors: active) {
  .watch:has(:checked), .pick:has(:checked) { forced-color-adjust: none; background: Highlight; color: HighlightText; }
  label:has(:focus-visible) { outline-color: CanvasText; }
}
