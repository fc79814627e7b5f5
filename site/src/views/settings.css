.settings { display: flex; flex: 0 1 21rem; align-items: center; gap: 0.8rem; }
.tempo { display: flex; flex: 1; align-items: center; gap: 0.5rem; }
.tempo input { flex: 1; width: 0; }
output { width: 3.8rem; color: var(--muted-foreground); font-size: 0.88rem; font-weight: 400; white-space: nowrap; }

@media (max-width: 700px) {
  .settings { flex-grow: 1; }
}
