header {
  display: grid;
  grid-template-columns: 1fr auto auto;
  align-items: center;
  gap: 0.5rem 1rem;
  margin-bottom: 0.9rem;
  color: var(--paper);
}

h1 {
  margin: 0;
  color: #efcd97;
  font: 700 clamp(1.6rem, 3.6vw, 2.9rem) / 0.95 var(--font-heading);
  letter-spacing: 0.02em;
  text-transform: uppercase;
}

h1 small { display: block; color: var(--yellow); font: 700 0.8rem / 1.3 var(--font-typed); text-transform: none; }

nav { display: flex; gap: 0; padding: 0.2rem; border-radius: 0.7rem; background: #0b2428aa; }

a {
  flex: auto;
  padding: 0.4rem 0.8rem;
  border-radius: 0.5rem;
  color: inherit;
  font-weight: 600;
  text-align: center;
  text-decoration: none;
}

a:hover, button:hover { background: #ffffff22; }
a[aria-current] { background: #efcd97; color: var(--ink); }
:is(a, button):focus-visible { outline: 2px solid #fff; }

.extras { display: flex; }
button { display: grid; place-items: center; width: 2.5rem; height: 2.5rem; padding: 0; border-radius: 0.6rem; color: inherit; }
button :global(svg) { width: 1.35rem; height: 1.35rem; }

@media (width < 48rem) {
  header { grid-template-columns: 1fr auto; column-gap: 0; margin-bottom: 0.5rem; }
  nav { grid-area: 2 / 1 / 3 / 3; }
  button { width: 2.25rem; }
  a { padding-inline: 0.3rem; }
}
