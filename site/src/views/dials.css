.scale {
  --size: 13cqw;
  --overhang: -15.5cqw;
  position: absolute;
  display: flex;
  gap: 0.8cqw;
  padding: 0.7cqw;
  border-radius: 3cqw;
  background: linear-gradient(160deg, #e2573f, #b52f1e);
  box-shadow: 0 0.7cqw 0 #7c1d12, 0 1.4cqw 1.4cqw #04141788;
}

.top-left, .top-right { top: 4cqw; }
.bottom-left, .bottom-right { bottom: -13cqw; }
.top-left, .bottom-left { left: var(--overhang); flex-direction: row-reverse; }
.top-right, .bottom-right { right: var(--overhang); }

.plate, svg { flex: none; width: var(--size); height: var(--size); }
.plate { border-radius: 2.2cqw; background: linear-gradient(135deg, #dde3e4, #919da1); }

.face { fill: var(--paper); stroke: #cdd4d6; stroke-width: 5; }
.tick { stroke: var(--ink); stroke-width: 1.3; }
.hub { fill: var(--ink); }
.needle { fill: var(--red); transition: rotate 650ms cubic-bezier(0.4, 1.9, 0.5, 0.85) 120ms; }
.grams { fill: var(--ink); font-size: 27px; font-weight: 700; text-anchor: middle; }
.grams tspan { font-size: 13px; }

@media (width < 40rem) {
  .scale { --size: 19cqw; --overhang: 0; border-radius: 5cqw; }
  .top-left, .top-right { top: -21.5cqw; flex-direction: column-reverse; }
  .bottom-left, .bottom-right { bottom: -31.5cqw; flex-direction: column; }
}
