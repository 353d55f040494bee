.toolbar { display: flex; flex-wrap: wrap; align-items: end; justify-content: space-between; gap: 0.6rem }
.title { display: flex; justify-content: space-between; gap: 0.5rem; margin-bottom: 0.25rem; font-size: 0.75rem; font-weight: 600 }
.group { min-width: 5.4rem }
.left { font-weight: 400 }
.tools { display: flex; gap: 3px }
.tools .tool { flex: auto }

.tool {
  display: grid;
  justify-items: center;
  gap: 2px;
  width: auto;
  min-width: 3.6rem;
  padding: 0.35rem 0.4rem 0.2rem;
  border: 1px solid var(--border);
  border-radius: 0.5rem;
  background: var(--card);
  font-size: 0.75rem;
}

.tool:hover { border-color: var(--primary-text) }

.tool[aria-pressed="true"] {
  border-color: var(--primary-text);
  box-shadow: inset 0 0 0 1px var(--primary-text);
  background: color-mix(in srgb, var(--primary) 16%, var(--card));
}

.picture { width: 44px; height: 28px; stroke-width: 1.4 }

@media (width < 77rem) {
  .toolbar { column-gap: 0.4rem }
  .group { min-width: 4.9rem }
  .tool { min-width: 3.2rem; padding-inline: 0.2rem }
}
