.everybody { margin-left: 0.25rem; border-radius: 999px; }

/* A phone has no room beside the other buttons, so it gets the row below them. */
@media (max-width: 500px) {
  .everybody { order: 1; flex-basis: 100%; margin-left: 0; }
}
