svg { position: absolute; inset: 0; width: 100%; height: 100%; pointer-events: none; user-select: none; }
path { fill: none; stroke: var(--violet); stroke-width: calc(4px / var(--zoom)); stroke-linecap: round; stroke-linejoin: round; }
rect { fill: var(--violet); }
text { fill: #fff; font: 700 23px var(--font-heading); text-anchor: middle; dominant-baseline: central; }

.ghost-battery :global(.halo) { fill: none; stroke: var(--violet); stroke-width: 3.5; }
.ghost-battery :global(.outline) { fill: #e4d7f5cc; stroke: var(--violet); }
