/* The clock's two sizes are among the round's, in asking.css. */
.countdown { position: relative; flex: none; width: var(--clock-width); color: var(--ink); }
.hurry { color: #c0270f; }
svg { display: block; width: 100%; }
.case { fill: #c2943a; stroke: #6b4716; stroke-width: 0.8; }
.face { fill: #fffdf6; stroke: #6b4716; stroke-width: 0.6; }
.remaining { fill: none; stroke: currentColor; stroke-width: 3.5; transition: stroke-dashoffset 0.1s linear; }

span {
  position: absolute;
  inset: 10% 0 0;
  display: grid;
  place-items: center;
  font-size: var(--clock-type);
  font-weight: 700;
  font-variant-numeric: tabular-nums lining-nums;
}
