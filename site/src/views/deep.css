ul { display: grid; grid-template-columns: repeat(3, minmax(0, 1fr)); gap: 0.4rem; margin: 0.6rem 0 0; padding: 0; list-style: none; }
li { margin: 0; }

li button {
  display: grid;
  grid-template-columns: minmax(0, 1fr);
  justify-items: center;
  gap: 0;
  width: 100%;
  padding: 0.45rem 0.25rem 0.3rem;
  border: 1px solid var(--hairline);
  border-radius: 10px;
  background: rgb(0 0 0 / 0.3);
  color: var(--mist);
}

li button:hover { background: var(--tile); }
li :global(.shape-glyph) { width: min(72%, 3.5rem); }

.name { max-width: 100%; overflow: hidden; font: 0.85rem/1.4 var(--font-heading); text-overflow: ellipsis; white-space: nowrap; }
