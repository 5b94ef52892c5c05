.origins { width: min(44rem, 100vw - 2rem); max-width: none; }

header { display: flex; gap: 1rem; align-items: center; justify-content: start; }
header :global(.shape-glyph) { width: 4.5rem; }
h2 { min-width: 0; font: 1.9rem var(--font-heading); }

.teachers { display: grid; grid-template-columns: repeat(3, minmax(0, 1fr)); gap: 0.75rem; margin: 0.9rem 0; padding: 0; list-style: none; }
.teachers li { display: grid; align-content: start; margin: 0; font-size: 0.85rem; overflow-wrap: anywhere; }
.teachers svg { width: 100%; height: auto; margin-bottom: 0.4rem; border-radius: 4px; background: var(--paper); color: var(--pen); }
.teachers small { color: var(--mist); }
.whole { stroke-width: 11; }
.marked { stroke-width: 54; opacity: 0.8; }

footer { display: flex; flex-direction: row; gap: 1rem; align-items: end; justify-content: space-between; }
footer button { margin-inline-start: auto; }
