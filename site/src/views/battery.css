.terminal { fill: #dfe4e6; }
.jacket { fill: #17938c; }
.cap { fill: var(--yellow); }
.bolt { fill: #fff; }
.signs { stroke: var(--ink); stroke-width: 2; }
.gleam { stroke: #fff6; stroke-width: 2.5; stroke-linecap: round; }

.sliding { animation: slide 340ms cubic-bezier(0.55, 0, 0.9, 0.6); }

@keyframes slide {
  from { transform: translate(var(--from-x), var(--from-y)); }
}
