.toolbar { display: flex; flex-wrap: wrap; align-items: center; gap: 0.2rem; }
.choice { padding-block: 0.3rem; line-height: 1.3; }
.choice small { display: block; color: var(--muted-foreground); }

@media (max-width: 700px) {
  .toolbar { gap: 0; }
}
