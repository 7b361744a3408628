/* The bench sets --unit, so that chalk is the same size on screen for any machine. */
g { --size: var(--unit); }

@media (max-width: 40rem) {
  g { --size: calc(1.45 * var(--unit)); }
}

.white { color: var(--chalk); }
.red { color: var(--red-chalk); }
.blue { color: var(--blue-chalk); }

path { fill: none; stroke-linecap: round; stroke-linejoin: round; }
.line-edge { stroke: rgb(14 24 24 / 0.75); stroke-width: calc(0.95 * var(--size)); }
.line { stroke: currentColor; stroke-width: calc(0.45 * var(--size)); }

text {
  fill: currentColor;
  stroke: #1b2b2a;
  stroke-width: calc(0.7 * var(--size));
  stroke-linejoin: round;
  paint-order: stroke;
  font-size: calc(2.9 * var(--size));
  font-style: italic;
  text-anchor: middle;
  dominant-baseline: central;
}

.dial-face { fill: none; stroke: var(--chalk); stroke-width: calc(0.18 * var(--size)); opacity: 0.45; }

.knob {
  fill: currentColor;
  stroke: #10201f;
  stroke-width: calc(0.3 * var(--size));
}

.ring { fill: none; stroke: currentColor; stroke-width: calc(0.35 * var(--size)); opacity: 0.5; }
.met .ring { fill: rgb(255 255 255 / 0.15); opacity: 1; }

.beacon {
  fill: none;
  stroke: currentColor;
  stroke-width: calc(0.3 * var(--size));
  transform-box: fill-box;
  transform-origin: center;
}

@media (prefers-reduced-motion: no-preference) {
  .beacon { animation: beckon 1.4s ease-in-out infinite alternate; }
}

@keyframes beckon {
  from { scale: 0.8; }
  to { scale: 1.1; opacity: 0.35; }
}
