.transport { display: flex; flex-wrap: wrap; align-items: center; gap: 0.5rem 0.15rem; }
.play { width: 6.25rem; margin-right: 0.4rem; border-radius: 999px; font-weight: 700; }
.now { margin: 0 0 0 0.5rem; color: var(--muted-foreground); font-variant-numeric: tabular-nums; white-space: nowrap; }
.now strong { margin-right: 0.3rem; color: var(--foreground); }

@media (max-width: 700px) {
  .now { font-size: 0.8rem; line-height: 1.2; }
  .now strong { display: block; font-size: 1rem; }
}
