svg {
  position: absolute;
  inset: 0;
  width: 100%;
  height: 100%;
  cursor: url(/pencil.svg) 2 22, crosshair;
  touch-action: pinch-zoom;
  user-select: none;
  -webkit-tap-highlight-color: transparent;
}

.put-away { cursor: default; touch-action: auto; }
.put-away :is(.pending, .ring) { display: none; }

path { fill: none; stroke: var(--graphite); stroke-linecap: round; stroke-linejoin: round; pointer-events: none; }

.penciled { stroke-width: 4; stroke-dasharray: 1; opacity: 0.88; animation: sketch 260ms ease-out; }
.wrong { stroke: #ff8a75; stroke-width: 3.5; }
.cross path { stroke: #b3200f; stroke-width: 6; }
.cross .outline { stroke: var(--paper); stroke-width: 11; }
.pending { stroke: #fffaeb; stroke-width: 12; opacity: 0.55; }
.ring { stroke-width: 3.5; }

@keyframes sketch {
  from { stroke-dashoffset: 1; }
}
