.shelf { display: flex; gap: 0.5rem; align-items: center; min-width: 0; max-width: 100%; }
.shelf > :global(button) { flex: none; }

.bowls { display: flex; flex: 1; flex-wrap: wrap; gap: 0.25rem; min-width: 0; }

.bowls button {
  display: flex;
  flex: none;
  gap: 0.5rem;
  align-items: center;
  width: auto;
  padding: 0.35rem 0.8rem 0.35rem 0.6rem;
  border: 1px solid transparent;
  border-radius: 2rem;
  color: var(--mist);
}

.bowls button:hover { background: var(--tile); }
.bowls button[aria-pressed="true"] { border-color: rgb(170 210 255 / 0.35); background: var(--tile); color: #fff; }
.bowls span { max-width: 11rem; overflow: hidden; font: 0.98rem var(--font-heading); text-overflow: ellipsis; white-space: nowrap; }

@media (max-width: 42rem) {
  .bowls button { gap: 0.3rem; padding-inline: 0.45rem 0.6rem; }
  .bowls span { max-width: 4.25rem; font-size: 0.9rem; }
}
