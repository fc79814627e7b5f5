.verdict {
  display: flex;
  flex-wrap: wrap;
  align-items: center;
  justify-content: space-between;
  gap: 0.5rem 1rem;
  min-height: 3.6rem;
  padding: 0.4rem 0.6rem 0.4rem 0.9rem;
  border-radius: 12px;
  background: rgb(95 220 196 / 0.1);
  outline: none;
}

.stalled { background: rgb(255 210 94 / 0.12); }
p { flex: 1 1 16rem; margin: 0; line-height: 1.35; }
span { display: block; font-size: 0.9rem; color: var(--muted-foreground); }

.boost { border: 1px solid var(--primary); border-radius: 999px; background: none; color: var(--primary); font-weight: 700; }
.boost:hover, .urgent .boost { background: var(--primary); color: var(--ink); }

@media (prefers-reduced-motion: no-preference) {
  .urgent .boost { animation: beckon 1.4s infinite; }
}

@keyframes beckon {
  50% { transform: scale(1.06); }
}
