.outcome { display: grid; gap: 0.7rem; text-align: center; }
.outcome .stars { justify-content: center; font-size: 2.6rem; }
p { margin: 0; text-wrap: balance; }

.route { display: flex; flex-wrap: wrap; justify-content: center; gap: 0.2rem; margin: 0; padding: 0; list-style: none; }
.route li { width: 1.6rem; margin: 0; border-radius: 0.3rem; background: var(--yellow); font-weight: 700; line-height: 1.6rem; }

.stars { display: inline-flex; gap: 0.12em; color: #b9ad94; }
.stars :global(svg) { display: block; width: 1em; height: 1em; stroke-width: 1.5; }
.earned { color: #9c6b06; }
.earned :global(svg) { fill: var(--yellow); }

.what-next { display: flex; gap: 0.5rem; margin-block: 0.4rem -0.35rem; }
.what-next a { flex: 1; }
