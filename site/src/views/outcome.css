.outcome { display: grid; gap: 0.7rem; text-align: center; }
.outcome .stars { justify-content: center; font-size: 2.6rem; }
.verdict { margin: 0; text-wrap: balance; }

.stars { display: inline-flex; gap: 0.12em; color: #b9ad94; }
.stars :global(svg) { display: block; width: 1em; height: 1em; stroke-width: 1.5; }
.earned { color: #9c6b06; }
.earned :global(svg) { fill: var(--yellow); }
