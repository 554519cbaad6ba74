.celebration { pointer-events: none; }

.peanut {
  fill: none;
  stroke: #fffdf4;
  stroke-width: 11;
  stroke-linecap: round;
  opacity: 0;
  animation: fly 1.7s cubic-bezier(0.1, 0.8, 0.3, 1) 500ms;
}

.prize { animation: pop-out 600ms cubic-bezier(0.3, 2.4, 0.5, 1) 500ms backwards; }
.prize circle { fill: var(--paper); stroke: var(--yellow); stroke-width: 3; }

@keyframes fly {
  0%, 75% { opacity: 1; }
  to { opacity: 0; transform: translateX(var(--flight)) rotate(400deg); }
}

@keyframes pop-out {
  from { opacity: 0; scale: 0.4; }
}
