.editor { padding: 0.6rem 1rem 1rem; border-radius: 16px; background: var(--card); }

.roll { display: flex; align-items: center; gap: 0.25rem; outline: none; }
.faces { flex: 1; gap: 0; min-width: 0; border: 0; box-shadow: none; }
.faces :global([role="tab"]) { flex: 0 1 2.75rem; min-width: 0; height: auto; margin: 0; padding: 0.3rem 0.1rem; opacity: 0.85; }
.faces :global([role="tab"]:is(:hover, [aria-selected="true"])) { opacity: 1; }
.face { display: block; width: 100%; height: auto; }

.sheet { display: grid; gap: 0.6rem; padding: 0.6rem 0 0; }
header { display: flex; align-items: center; justify-content: space-between; }
h2 { margin: 0; color: var(--tint); font-family: var(--font-heading); font-size: 1.5rem; }
.rule { min-height: 2.7em; margin: -0.4rem 0 0; color: var(--muted-foreground); line-height: 1.35; }
