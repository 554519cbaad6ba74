/* A word's outline hides any grid line or track that it crosses. */
.cell-label {
  font: 700 19px var(--font-heading);
  text-anchor: middle;
  dominant-baseline: central;
  stroke: var(--label-ground);
  stroke-width: 0.3em;
  stroke-linejoin: round;
  paint-order: stroke;
}

/* `half_height` and `letter_width` in words.stet go by this size. */
@media (width < 40rem) {
  .cell-label { font-size: 24px; }
}
