@import "stet/look";

@palette { color: #b93524; gray: warm }

:root {
  --floor: #173a40;
  --paper: #fbf5e6;
  --ink: #2a2320;
  --faint-ink: #6b5f53;
  --print: #64401a;
  --graphite: #2c2f38;
  --red: #c53b28;
  --blue: #1d5a9e;
  --yellow: #ffc93c;
  --violet: #5f2c9e;
  --font-heading: "Avenir Next Condensed", "Arial Narrow", "Liberation Sans Narrow", "Roboto Condensed", sans-serif-condensed, sans-serif;
  --font-typed: ui-monospace, Menlo, Consolas, "Liberation Mono", monospace;
}

body {
  min-height: 100dvh;
  background: radial-gradient(70% 75% at 38% 52%, #2c636a, #0000) var(--floor);
}

.page {
  max-width: 100rem;
  margin-inline: auto;
  padding: 1rem 1.5rem;
  overflow-x: clip;
  background: none;
}

dialog { background: var(--paper); }
.leaflet { width: min(36rem, 100vw - 1rem); max-width: none; }
.leaflet :is(th, td) { padding-inline: 0.3rem; }
dialog h2 { font: 700 1.45rem / 1.1 var(--font-heading); letter-spacing: 0.02em; text-transform: uppercase; }

.alert { flex-wrap: wrap; align-items: center; margin-bottom: 1rem; background: var(--paper); }

main {
  display: grid;
  grid-template-columns: minmax(0, 1fr) 21rem;
  /* The slip grows with a plan, which mustn't move the buttons. */
  align-items: start;
  gap: 1.25rem;
}

@media (width < 62rem) {
  main { grid-template-columns: minmax(0, 1fr); }
  main > aside { width: min(100%, 32rem); margin-inline: auto; }
}

@media (width < 40rem) {
  .page { padding: 0.6rem; }
  .leaflet:has(table) { padding-inline: 0.6rem; }
  /* Close juts out of the header, and needs room for its focus ring. */
  .leaflet:has(table) header { padding-right: 0.5rem; }
  .leaflet :is(th, td) { min-width: 0; padding-inline: 0.15rem; }
}

@media (prefers-reduced-motion: reduce) {
  *, ::before, ::after { animation: none !important; transition: none !important; }
  .carton { transform: none !important; }
}
