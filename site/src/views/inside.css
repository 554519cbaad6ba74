path { fill: none; }

.inside { fill: #7d5223; }
.partitions { filter: drop-shadow(0 7px 2px #2b1705aa); }
/* `wall_width` in words.stet has to match this width. */
.partition { stroke: #f3d9a8; stroke-width: 10; stroke-linecap: round; }
.fluting { stroke: #b98846; stroke-width: 5; stroke-dasharray: 2 3; }

.leg path { stroke: var(--yellow); stroke-width: 4.5; stroke-linecap: round; stroke-linejoin: round; }
.leg-number circle { fill: var(--yellow); }
.leg-number text { fill: var(--ink); font: 700 max(22px * var(--zoom), 23px) var(--font-heading); text-anchor: middle; dominant-baseline: central; }

.flap {
  fill: #dfb67c;
  transform: scaleY(0);
  transform-box: fill-box;
  animation: fold-back 700ms ease-in-out 250ms backwards;
}

.upper { transform-origin: top; }
.lower { transform-origin: bottom; }

@keyframes fold-back {
  from { transform: none; }
}
