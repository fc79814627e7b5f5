.passage-editor { display: flex; align-items: center; gap: 0.5rem; outline: none; }
label { display: flex; align-items: center; gap: 0.35rem; font-size: 0.85rem; white-space: nowrap; }
input:not([type]) { width: 2.9rem; height: 1.85rem; min-height: 0; padding: 0; text-align: center; font-variant-numeric: tabular-nums; }
