@import "stet/look";

@palette { color: #6fe3d4; gray: cool }

/* The frame of the page. Each view's own rules are in a sheet beside it. */
:root {
  --radius: 10px;
  --font-heading: "Iowan Old Style", "Palatino Linotype", Palatino, Georgia, serif;
  --night: #070d18;
  --mist: #9db2c6;
  --hairline: rgb(170 210 255 / 0.14);
  --tile: rgb(170 210 255 / 0.05);
  --paper: #f1e9d6;
  --pen: #27324a;
  --background: light-dark(#fff, #070d18);
  --card: light-dark(#fff, #0e1a2a);
  --popover: light-dark(#fff, #0e1a2a);
  --secondary: light-dark(#fff, #1b2c42);
  --muted: light-dark(#fff, #16253a);
  --accent: light-dark(#fff, #1b2c42);
}

p { margin-block: 0; }

/* These may hold a name that someone typed, with no space to break at. */
p, h2, figcaption { overflow-wrap: anywhere; }

body { background: var(--night); }

.room {
  display: flex;
  flex-direction: column;
  min-height: 100dvh;
  padding: 1.25rem clamp(1rem, 2.5vw, 2.5rem);
  background: radial-gradient(60% 70% at 50% 62%, #0f2438, transparent), var(--night);
}

.room > main {
  display: grid;
  flex: 1;
  grid-template-columns: clamp(17rem, 24vw, 26rem) minmax(0, 1fr) clamp(18.5rem, 24vw, 24rem);
  gap: clamp(0.75rem, 1.5vw, 2rem);
  align-items: start;
  width: 100%;
  max-width: 110rem;
  margin-inline: auto;
}

.masthead {
  display: flex;
  flex-wrap: wrap;
  gap: 0.75rem 2rem;
  align-items: center;
  justify-content: space-between;
  width: 100%;
  max-width: 110rem;
  margin: 0 auto 1.25rem;
}

.room > .alert { margin-bottom: 1rem; }

.masthead h1 { font-size: 1.75rem; font-weight: 400; letter-spacing: 0.01em; }
.masthead hgroup p { color: var(--mist); }

dialog h2 { font: 1.5rem var(--font-heading); }

section h2:not(dialog *) {
  color: var(--mist);
  font: 600 0.72rem var(--font-sans);
  letter-spacing: 0.12em;
  text-transform: uppercase;
}

polyline {
  fill: none;
  stroke: currentColor;
  stroke-linecap: round;
  stroke-linejoin: round;
}

.shape-glyph { display: block; flex: none; height: auto; stroke-width: 0.11; }

.stage { display: grid; gap: 0.25rem; justify-items: center; margin: 0; }

/* The bowl is as large as it can be with its caption still in the window. */
.stage canvas { width: min(100%, max(22rem, (100dvh - 14rem) * 720 / 740)); aspect-ratio: 720 / 740; }

.aside { margin-top: 0.6rem; color: var(--mist); font-size: 0.85rem; }

dialog { border: 1px solid var(--hairline); }
dialog > * + p { margin-top: 1rem; }

@media (max-width: 66rem) {
  .room > main { grid-template-columns: minmax(15rem, 2fr) minmax(0, 3fr); row-gap: 1.5rem; }
  .room > main > .notebook { grid-column: 1 / -1; width: min(100%, 34rem); margin-inline: auto; }
}

@media (max-width: 42rem) {
  .room { padding-top: 0.75rem; }
  .masthead { gap: 0.5rem; margin-bottom: 0.25rem; }
  .masthead h1 { font-size: 1.4rem; }
  .masthead > nav { width: 100%; }
  .stage canvas { width: min(100%, 60dvh); }
}

/* A phone that's held sideways keeps the bowl beside the sheet. */
@media (max-width: 30rem), (max-width: 42rem) and (orientation: portrait) {
  .room > main { grid-template-columns: minmax(0, 1fr); row-gap: 0.75rem; }
  .room > main > .notebook { margin-top: 1rem; }
  .stage { order: -1; }
  .stage canvas { width: min(100%, 40dvh); }
}
