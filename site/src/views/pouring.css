.pouring { width: min(36rem, 100vw - 2rem); max-width: none; }
form { margin-top: 1rem; }

.parents { display: grid; grid-template-columns: repeat(2, minmax(0, 1fr)); gap: 0.75rem; }
.parent, .third { padding: 0.75rem; border: 1px solid var(--hairline); border-radius: 12px; background: var(--tile); }
.parent select { width: 100%; margin-bottom: 0.75rem; }

.third { position: relative; display: grid; place-items: center; min-height: 7rem; margin-top: 1.25rem; }
.third::before { position: absolute; bottom: 100%; color: var(--mist); content: "↘  ↙" / ""; font-size: 1.2rem; line-height: 1.9; white-space: pre; }

.contents { display: grid; gap: 0.4rem; justify-items: center; }
.contents :global(.small-bowl) { width: 3rem; }
.contents small { color: var(--mist); }
.learned { display: flex; flex-wrap: wrap; gap: 0.25rem; justify-content: center; min-height: 2.25rem; }
.learned :global(.shape-glyph) { width: 2.25rem; }
