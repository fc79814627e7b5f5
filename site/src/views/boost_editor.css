.boosts { display: grid; grid-template-columns: 4.4rem minmax(0, 1fr); align-items: center; outline: none; }
.boosts > span { font-size: 0.9rem; font-weight: 700; }
.chips { display: flex; flex-wrap: wrap; gap: 4px; }
button { border-radius: 999px; }
.given { color: var(--primary); }
