.lens {
  display: grid;
  grid-template-columns: minmax(8rem, 30%) 1fr;
  align-items: center;
  gap: 0.9rem;
  padding: 0.5rem;
  border: 1px solid var(--border);
  border-radius: 0.6rem;
  background: var(--card);
}

svg { display: block; width: 100%; border-radius: 0.4rem; background: #22170f }
.reading { display: grid; font-variant-numeric: tabular-nums }
p { margin: 0.3rem 0 0; color: var(--primary-text); font-size: 0.8125rem }

/* The reading keeps its height, so that the page doesn't jump under a finger. */
@media (width < 40rem) {
  .lens { grid-template-columns: 1fr; gap: 0.5rem }
  .reading { min-height: 4rem; align-content: start }
}
