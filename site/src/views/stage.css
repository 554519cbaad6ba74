/* Everything here is measured in hundredths of the stage's width, so it scales as one picture. */
.stage {
  container-type: inline-size;
  width: min(100%, max(38rem, (100dvh - 7.5rem) * 1.33));
  margin-inline: auto;
}

.floor {
  --lid-height: 46cqw;
  --lid-width: calc(var(--lid-height) * var(--aspect));
  position: relative;
  padding-block: 9cqw 19cqw;
}

/* At rest, the lid faces the screen squarely. Only the eye is off center. */
.rig {
  position: relative;
  width: var(--lid-width);
  margin-inline: auto;
  perspective: 200cqw;
  perspective-origin: 50% calc(100% + 105cqw);
}

/* This is the carton's shadow. */
.rig::before {
  content: "";
  position: absolute;
  inset: 6cqw 0 -11.5cqw;
  background: #04141799;
  filter: blur(1.8cqw);
}

.carton {
  position: relative;
  transform-style: preserve-3d;
  transform-origin: 50% 50% -10cqw;
  transition: transform 220ms ease-out;
  animation: arrive 450ms cubic-bezier(0.3, 1.4, 0.6, 1);
}

.carton[data-leaning="up"] { transform: rotateX(7deg); }
.carton[data-leaning="down"] { transform: rotateX(-7deg); }
.carton[data-leaning="left"] { transform: rotateY(-6deg); }
.carton[data-leaning="right"] { transform: rotateY(6deg); }

@keyframes arrive {
  from { transform: translateZ(14cqw); }
}

.front {
  position: absolute;
  inset: 100% 0 auto;
  height: 20cqw;
  display: flex;
  align-items: center;
  justify-content: space-between;
  padding-inline: 3cqw;
  background: linear-gradient(#b9853f, #94632a);
  color: #43280c;
  transform: rotateX(-90deg);
  transform-origin: top;
  user-select: none;
}

/* The print is stretched, as a road marking is, so that it can be read at this angle. */
.front > span { scale: 1 1.9; }
.symbols { display: flex; gap: 0.6cqw; }
.symbols :global(svg) { width: 3.6cqw; height: 3.6cqw; }

.caution {
  padding: 0.6cqw 1.2cqw;
  border: 0.35cqw solid;
  color: #851d12;
  font: 700 3cqw / 1 var(--font-heading);
  letter-spacing: 0.06em;
  text-transform: uppercase;
}

.sticker {
  display: grid;
  padding: 0.7cqw 1cqw;
  background: #eadfc8;
  font: 1.35cqw / 1.3 var(--font-typed);
}

.captions { display: none; }

.caption {
  position: absolute;
  inset-inline: 22cqw;
  display: grid;
  align-content: center;
  height: 20cqw;
  margin: 0;
  color: var(--paper);
  font-size: 3.7cqw;
  line-height: 1.25;
  text-align: center;
}

.caption b { font: 700 8cqw / 1 var(--font-heading); text-transform: uppercase; }
.caption.above { top: -21cqw; }
.caption.below { bottom: -32cqw; }

.tilt {
  position: absolute;
  display: grid;
  place-items: center;
  width: 6.4cqw;
  height: 6.4cqw;
  padding: 0;
  border-radius: 26%;
  background: var(--yellow);
  box-shadow: 0 4px 0 #b3811a;
  color: var(--ink);
  translate: -50% -50%;
  touch-action: manipulation;
}

.tilt:hover { background: #ffdb70; }
.tilt:active { transform: translateY(3px); box-shadow: 0 1px 0 #b3811a; }
.tilt:focus-visible { outline: 3px solid #fff; outline-offset: 3px; }
.tilt[aria-disabled="true"] { opacity: 0.2; }
.tilt :global(svg) { width: 2rem; height: 2rem; fill: currentColor; rotate: var(--turn); }

.tilt.up { --turn: 0deg; left: 50%; top: 3.8cqw; }
.tilt.down { --turn: 180deg; left: 50%; top: calc(100% - 4.2cqw); }
.tilt.left { --turn: -90deg; left: calc(50% - var(--lid-width) / 2 - 8cqw); top: 37cqw; }
.tilt.right { --turn: 90deg; left: calc(50% + var(--lid-width) / 2 + 8cqw); top: 37cqw; }

/* While a route is being planned, the box says so, and the arrows are hollow. */
.is-planning .caution { border-color: #fff; background: var(--violet); color: #fff; font-size: max(3cqw, 1rem); }
.is-planning .tilt { border: 3px dashed var(--violet); color: var(--violet); }
.is-planning .tilt :global(svg) { fill: none; }

/* On a phone the carton takes the whole width, and the buttons line up under the thumbs. */
@media (width < 40rem) {
  .floor { --lid-width: 98cqw; padding-block: 23cqw 0; }
  .captions { display: block; }
  .tilts { display: flex; justify-content: center; gap: 3cqw; margin-top: 35cqw; }
  .tilt { position: static; width: 21cqw; height: 14cqw; border-radius: 0.8rem; translate: none; }

  /* Once the battery is out, the buttons make room for the result. */
  .tilt[aria-disabled="true"] { display: none; }
}
