aside {
  --secondary: #ebe1c9;
  display: grid;
  gap: 0.85rem;
  padding: 1.1rem 1.25rem 1.6rem;
  background: var(--paper);
  color: var(--ink);
  /* The bottom edge is torn off, like a receipt's. */
  mask: conic-gradient(from -45deg at bottom, #000 90deg, #0000 0) 50% / 14px 100%;
}

h2 {
  margin: 0 0 0.6rem;
  font: 700 1.45rem / 1.1 var(--font-heading);
  letter-spacing: 0.02em;
  text-transform: uppercase;
}

h3, .score dt {
  color: var(--faint-ink);
  font: 700 0.72rem / 1.4 var(--font-sans);
  letter-spacing: 0.08em;
  text-transform: uppercase;
}

h3 { margin: 0 0 0.35rem; }
dl, dd, p { margin: 0; }

.score { display: flex; gap: 0; border: 2px solid; }
.score > div { flex: auto; padding: 0.3rem 0.4rem; }
.score > div + div { border-left: 2px solid; }
.score dd { font: 700 1.8rem / 1.1 var(--font-typed); }

/* This keeps its height, so that the buttons below don't jump about. */
.commentary { min-height: 3lh; font-size: 1rem; line-height: 1.4; }

.mistakes { display: flex; align-items: center; justify-content: space-between; gap: 0.5rem; }
.mistakes p { color: #a32a19; font-weight: 600; line-height: 1.3; }
/* A line would otherwise break at the dash in a name. */
.mistakes span { white-space: nowrap; }
.mistakes button { flex: none; padding-inline: 0.6rem; }

.sums {
  display: grid;
  grid-template-columns: 1fr;
  gap: 0.15rem;
  padding-block: 0.65rem;
  border-block: 1px dashed var(--faint-ink);
  font-size: 0.88rem;
}

.sums > div { display: grid; grid-template-columns: 1fr auto 3.9rem; align-items: baseline; }
.sums dt { color: inherit; }
.sums dd { font-family: var(--font-typed); text-align: right; }
.answer { font-weight: 700; }
.for-column { color: var(--blue); }
.for-row { color: #a32a19; }

.segmented { display: flex; width: 100%; background: #ebe1c9; }
.segmented button { flex: auto; padding-inline: 0.4rem; }

.tools { display: flex; flex-wrap: wrap; gap: 0.5rem; }
.tools > :global(button) { flex: 40%; }

.tips { display: grid; gap: 0.2rem; margin: 0; padding: 0; color: var(--faint-ink); list-style: none; }
.tips li { margin: 0; }
.tips :global(svg) { margin-right: 0.5rem; }

/* On a phone the stage shows these words, and this copy is only for screen readers. */
@media (width < 40rem) {
  .commentary { position: absolute; width: 1px; height: 1px; overflow: hidden; clip-path: inset(50%); }

  /* This follows the plan, as near to the lid as it can be. */
  .mistakes { order: -1; }
}
