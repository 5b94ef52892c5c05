.notebook { display: grid; gap: 1rem; }

ul { display: grid; gap: 0.4rem; margin: 0.6rem 0 0; padding: 0; list-style: none; }
li { margin: 0; }
li button { display: grid; gap: 0; width: 100%; padding: 0; justify-items: center; }
li button[aria-pressed="true"] { outline: 2px solid var(--primary); outline-offset: 1px; }
li svg { width: 100%; height: auto; }

.drawings { grid-template-columns: repeat(4, minmax(0, 1fr)); }
.drawings button { border-radius: 4px; background: var(--paper); color: var(--pen); stroke-width: 22; opacity: 0.85; }
.drawings button:hover { opacity: 1; }

.dreams { grid-template-columns: repeat(3, minmax(0, 1fr)); }
.dreams button { padding: 0.25rem; border: 1px solid var(--hairline); border-radius: 10px; background: var(--tile); stroke-width: 14; }
.dreams small { color: var(--mist); font-size: 0.7rem; }

.doze { margin-top: 0.9rem; }
