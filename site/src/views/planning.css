.planning { display: grid; gap: 0.45rem; }

.plan-tools { display: grid; grid-auto-columns: 1fr; grid-auto-flow: column; gap: 0.3rem; }
button { padding-inline: 0.2rem; white-space: nowrap; touch-action: manipulation; }
button[aria-pressed="true"] { background: var(--violet); color: #fff; }

p { margin: 0; color: var(--violet); font-weight: 600; line-height: 1.3; }
.astray { color: var(--faint-ink); font-weight: 400; }

.steps { display: grid; grid-template-columns: repeat(auto-fill, minmax(3.5rem, 1fr)); gap: 0.15rem; margin: 0; padding: 0; list-style: none; }
li { margin: 0; border-radius: 0.3rem; background: #e4d7f5; font-size: 0.82rem; text-align: center; white-space: nowrap; }
small { color: inherit; font-size: 0.7rem; }
.ignored { background: #e6e2d9; color: #6f6b64; }

/* On a phone this comes straight after the yellow buttons, so it's in sight along with the lid. */
@media (width < 40rem) {
  .planning { order: -1; margin-top: -0.5rem; }
}
