.tools { display: flex; align-items: center; gap: 0.1rem; padding-top: 0.6rem; border-top: 1px solid var(--border); }
.tools label { flex: 1; display: grid; grid-template-columns: 4.4rem minmax(0, 1fr); align-items: center; gap: 0; margin-right: 0.4rem; font-size: 0.9rem; font-weight: 700; }
.tools select { grid-column: 2; }

.grid { display: grid; grid-template-columns: 2.6rem repeat(16, minmax(0, 1fr)); gap: 2px; }
.grid span { align-self: center; color: var(--muted-foreground); font-size: 0.72rem; line-height: 1; }

.cell { height: clamp(1.4rem, 12vh - 68px, 2.6rem); min-width: 0; min-height: 0; padding: 0; border-radius: 4px; background: #1d3331; transition: none; }
.cell.shaded { background: #284341; }
.cell:hover, .cell.sung { background: #41615e; }
.cell[aria-pressed="true"] { background: var(--tint); }
.cell.sung[aria-pressed="true"] { background: white; box-shadow: 0 0 8px var(--tint); }

@media (pointer: coarse) {
  .cell { height: 1.9rem; }
}

@media (max-width: 420px) {
  .tools label { grid-template-columns: 2.8rem minmax(0, 1fr); }
  .tools button { width: 2.4rem; min-width: 0; }
}

@media (forced-colors: active) {
  .cell[aria-pressed="true"] { background: var(--forced-tint); }
  .cell.sung[aria-pressed="true"] { background: Highlight; }
}
