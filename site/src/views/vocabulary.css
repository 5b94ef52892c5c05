ul { display: grid; grid-template-columns: repeat(4, minmax(0, 1fr)); gap: 0.4rem; margin: 0.6rem 0 0; padding: 0; list-style: none; }
li { margin: 0; }

.places { grid-auto-rows: 1fr; row-gap: 0.75rem; margin-bottom: 1.4rem; }
.vacant { border: 1px dashed var(--hairline); border-radius: 10px; }

.places button {
  position: relative;
  display: grid;
  grid-template-columns: minmax(0, 1fr);
  grid-template-rows: auto auto 0.9rem;
  place-items: center;
  gap: 0;
  width: 100%;
  height: 100%;
  padding: 0.45rem 0.25rem 0.3rem;
  border: 1px solid var(--hairline);
  border-radius: 10px;
  background: var(--tile);
}

.places button:hover { background: rgb(170 210 255 / 0.12); }
.places :global(.shape-glyph) { width: min(72%, 3.5rem); }
.fresh button { border-color: #ffd98c; box-shadow: 0 0 1rem rgb(255 217 140 / 0.35); }

.name { max-width: 100%; overflow: hidden; font: 0.85rem/1.4 var(--font-heading); text-overflow: ellipsis; white-space: nowrap; }
small { color: var(--mist); font-size: 0.68rem; line-height: 1.2; }

/* A mark sits on its card's top edge, so the cards stay still when it moves. */
.mark { position: absolute; top: -0.4rem; padding: 0 0.3rem; border-radius: 0.5rem; background: #ffc2a8; color: var(--night); font-weight: 600; white-space: nowrap; }
.mark.kept { background: #6fe3d4; }

meter { width: 70%; height: 4px; border: 0; background: none; }
meter::-webkit-meter-bar { height: 4px; border: 0; background: var(--hairline); }
meter::-webkit-meter-optimum-value { background: #ff9db8; }
meter::-moz-meter-bar { background: #ff9db8; }

.notions li { display: grid; justify-items: center; gap: 0.15rem; color: #7f9bb3; }
.notions :global(.shape-glyph) { width: min(60%, 3rem); stroke-dasharray: 0.01 0.2; stroke-width: 0.13; }
.notions .ripe, .ripe small { color: #ffd98c; }
