.terminal { fill: #dfe4e6; }
.jacket { fill: #17938c; }
.cap { fill: var(--yellow); }
.bolt { fill: #fff; }
.signs { stroke: var(--ink); stroke-width: 2; }
.gleam { stroke: #fff6; stroke-width: 2.5; stroke-linecap: round; }

.halo { fill: #fffaeb99; stroke: #fffaeb; stroke-width: 2.5; stroke-dasharray: 6 5.3; }
.outline { fill: #bfe6df; stroke: #0f5f5b; stroke-width: 2.5; stroke-linejoin: round; }

.sliding { animation: slide 340ms cubic-bezier(0.55, 0, 0.9, 0.6); }

@keyframes slide {
  from { transform: translate(var(--from-x), var(--from-y)); }
}
