svg {
  --label-ground: #e3bc84;
  --start-ink: #0f5f5b;
  display: block;
  width: 100%;
  height: auto;
  overflow: visible;
  border-radius: 3px 3px 0 0;
  background:
    repeating-linear-gradient(90deg, #0000 0 5px, #7a4a1608 5px 9px),
    radial-gradient(130% 120% at 30% 15%, #e9c590, #d5a666);
  box-shadow: inset 0 0 0 2px #f4d9ac80;
  user-select: none;
}

text { fill: var(--print); font-weight: 700; text-anchor: middle; dominant-baseline: central; }

.tape { fill: #fff3d6; opacity: 0.25; }
.grid-line { stroke: var(--print); stroke-width: 1.5; stroke-dasharray: 2 6; opacity: 0.55; }
.border { fill: none; stroke: var(--print); stroke-width: 4; stroke-linejoin: round; }
.coordinate { font-size: 22px; }
.column-grams { fill: #12457e; font-size: 21px; }
.row-grams { fill: #8a1d10; font-size: 21px; }
:is(.column-grams, .row-grams) tspan { font-size: 0.7em; }

.column-ring, .row-ring { fill: none; stroke-width: 3; transition: translate 340ms ease-in; }
.column-ring { stroke: var(--blue); }
.row-ring { stroke: var(--red); }

.cut-edge { fill: #9a6a30; }
.darkness { fill: #21140a; }

.open { --label-ground: #7d5223; --start-ink: #bfe6df; }
.open .grid-line { stroke: #d5a666; }
.hand-hole { fill: var(--print); }
.open .hand-hole { fill: #f3d9a8; }

@media (width < 40rem) {
  .coordinate, .column-grams, .row-grams { font-size: 24px; }
  .grid-line { stroke-width: 2.5; }
}
