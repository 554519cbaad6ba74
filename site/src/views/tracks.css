path { fill: none; stroke: #0f5f5b; stroke-linecap: round; }

.track { stroke: #fff6df; stroke-width: 5; stroke-dasharray: 0 10; }
.bumped { stroke-width: 8; }
.track, .bumped { animation: appear 200ms 300ms backwards; }

.start path { stroke: var(--start-ink); stroke-width: 3.5; }
.start { fill: var(--start-ink); }

@keyframes appear {
  from { opacity: 0; }
}
