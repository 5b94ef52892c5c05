figcaption { display: grid; gap: 0.5rem; align-content: start; min-height: 6.5rem; text-align: center; }

.headline { color: #e8f3f6; font: italic 1.15rem/1.4 var(--font-heading); }
.news { margin-top: 0.125rem; color: var(--mist); font-size: 0.9rem; }
.learned { color: #ffd98c; }

.ingredients {
  display: flex;
  flex-wrap: wrap;
  gap: 0.375rem;
  justify-content: center;
  margin: 0;
  padding: 0;
  list-style: none;
}

.ingredients li {
  display: flex;
  gap: 0.375rem;
  align-items: center;
  margin: 0;
  padding: 0.2rem 0.7rem 0.2rem 0.45rem;
  border: 1px solid var(--hairline);
  border-radius: 1rem;
  background: var(--tile);
  color: #dce8f0;
  font-size: 0.82rem;
}

.ingredients small { color: var(--mist); }
.ingredients :global(.shape-glyph) { width: 1.25rem; stroke-width: 0.2; }
