.well-design { display: grid; grid-template-columns: minmax(0, 1fr); gap: 0.75rem }
h2 { margin: 0; font-size: 1rem }
.notes { display: grid; gap: 0.4rem }
.notes p { margin: 0 }
.verdict { font-weight: 600 }

.well { display: flex; flex-wrap: wrap; align-items: start; gap: 1rem 1.5rem }
.parts { flex: 1 1 14rem; max-width: 28rem; margin: 0; padding: 0; list-style: none }
.parts li { display: flex; justify-content: space-between; gap: 1rem; padding-block: 0.3rem; border-bottom: 1px solid var(--border) }
.parts .first { margin-top: 1rem }

.given { display: none; margin: 0 }

/* A well gets a sheet of its own, to hand to the drillers. */
@media print {
  .undesigned { display: none }
  .given { display: block }
  .well-design:has(.well) { break-before: page }
  .parts li { padding-block: 0.15rem; break-inside: avoid }
}
