.page {
  display: grid;
  grid-template-columns: minmax(0, 1fr) clamp(24rem, 25vw, 29rem);
  align-items: start;
  gap: 0.6rem 1.1rem;
  /* The picture's height follows its width, so a short window gets a narrower page. */
  max-width: clamp(1240px, 240vh - 620px, 1760px);
  margin: 0 auto;
  padding: 0.6rem 1.1rem 1rem;
}

.top { grid-column: 1 / -1; display: flex; flex-wrap: wrap; align-items: center; justify-content: space-between; gap: 0.4rem 1rem; }
h1 { margin: 0; color: var(--primary); font-size: 1.5rem; line-height: 1.15; }
hgroup p { margin: 0; font-size: 0.88rem; }
.stage { display: grid; grid-template-columns: minmax(0, 1fr); gap: 0.55rem; }
.controls { display: flex; flex-wrap: wrap; justify-content: space-between; gap: 0.5rem; }

@media (max-width: 1000px) {
  .page { grid-template-columns: minmax(0, 1fr); padding-inline: 0.7rem; }
}
