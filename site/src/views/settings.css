/* The slider gives up some of its length before the row wraps. */
.settings { display: flex; flex: 1 1 17rem; max-width: 21rem; align-items: center; gap: 0.8rem; }
.tempo { display: flex; flex: 1; align-items: center; gap: 0.5rem; }
.tempo input { flex: 1; width: 0; }
output { width: 3.8rem; color: var(--muted-foreground); font-size: 0.88rem; font-weight: 400; white-space: nowrap; }

@media (max-width: 700px) {
  .settings { max-width: none; }
}
