/* The sheet is square, and leaves room for its buttons in the window. */
.desk { display: grid; gap: 0.75rem; width: min(100%, 100svh - 4rem); margin-inline: auto; }
.desk h2 { margin-top: 0.75rem; }

.paper {
  position: relative;
  overflow: hidden;
  border-radius: 4px;
  background: linear-gradient(160deg, #f8f2e3, var(--paper) 60%, #e6dcc4);
  box-shadow: 0 1rem 2.5rem rgb(0 0 0 / 0.5);
  color: var(--pen);
  user-select: none;
}

.paper svg { display: block; width: 100%; cursor: crosshair; stroke-width: 11; touch-action: none; }
.paper p { position: absolute; inset-inline: 1rem; text-align: center; pointer-events: none; }
.fed { opacity: 0.28; }
.hint { top: 42%; color: #6f6650; font: italic 1.1rem/1.5 var(--font-heading); }
.dry { bottom: 0.75rem; padding: 0.25rem; border-radius: 4px; background: var(--pen); color: var(--paper); font-size: 0.8rem; }
.ink-left { position: absolute; bottom: 0; height: 3px; background: var(--pen); opacity: 0.35; }

.desk-buttons { position: relative; display: flex; gap: 0.25rem; align-items: center; }
.desk-buttons .primary { flex: 1; min-height: 2.75rem; margin-inline-end: 0.25rem; font-size: 1rem; }

.stencils { display: grid; grid-template-columns: repeat(6, 1fr); gap: 0.375rem; }

.stencils button {
  padding: 0.25rem;
  border: 1px solid var(--hairline);
  border-radius: 8px;
  background: var(--tile);
  color: #d9d2bf;
}

.stencils button:hover { background: var(--paper); color: var(--pen); }
.stencils svg { display: block; width: 100%; height: auto; stroke-width: 32; }
