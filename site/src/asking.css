/* The parts of a round. What changes with the room is a variable, set under "Sizes" below. */
.prompt { font-size: var(--prompt-type); line-height: var(--prompt-leading); }

.tip {
  padding: 0.1rem 0 0.1rem 0.8rem;
  border-left: 3px solid var(--rule);
  color: var(--faded-ink);
  font-size: var(--tip-type);
  font-style: italic;
  line-height: var(--tip-leading);
}

/* These words stand in two lines beside the clock, where they take none of a phone's height. */
.carried { flex: none; width: 5.8em; margin-left: auto; color: var(--green-ink); font-size: var(--carried-type); line-height: 1.15; text-align: right; }
.ticket > header { gap: 0.4rem; }

footer { gap: var(--footer-gap); }

.readout {
  color: var(--blue-ink);
  font-size: var(--readout-type);
  font-weight: 600;
  font-variant-numeric: tabular-nums;
  line-height: var(--readout-leading);
  text-align: center;
  white-space: nowrap;
}

.readout.blank { color: var(--faded-ink); font-style: italic; font-weight: 400; }

.scale {
  display: flex;
  justify-content: space-between;
  margin-inline: -0.4rem;
  color: var(--faded-ink);
  font-size: var(--scale-type);
}

.scale span { width: 2rem; text-align: center; }

.turn-picker { display: grid; grid-template-columns: repeat(6, minmax(0, 1fr)); gap: var(--picker-gap); }

.turn-picker label {
  position: relative;
  display: flex;
  align-items: center;
  justify-content: center;
  height: var(--picker-height);
  border: 1px solid #ab9770;
  border-radius: var(--radius);
  background: #fffaf0;
  font-size: var(--picker-type);
}

.turn-picker input { position: absolute; inset: 0; width: 100%; height: 100%; margin: 0; opacity: 0; cursor: pointer; }
.turn-picker label:hover { border-color: var(--blue-ink); }
.turn-picker label:has(:focus-visible) { outline: 2px solid var(--blue-ink); outline-offset: 2px; }
.turn-picker label.chosen { border-color: var(--blue-ink); background: var(--blue-ink); color: #fff; }

/* Layout. These three queries each change something that the other two leave alone. */

/* The crib is only shown where there's room to spare. */
.reminder { display: none; margin-top: auto; }

@media (min-width: 52.01rem) and (min-height: 52rem) {
  .reminder { display: block; }
}

/* On the smallest phones, a title that wrapped would push the question under the footer. */
@media (max-width: 22rem), (max-width: 37rem) and (orientation: landscape) {
  header:has(.carried) h2 { font-size: 1.05rem; }
}

/* Where it can spare a little, the slate gives way so that the tip shows whole. */
@media (max-width: 52rem) and (min-height: 38rem) and (orientation: portrait) {
  main { display: flex; flex-direction: column; }
  .slate { flex: 0 100000 var(--slate-height); min-height: 13rem; }
  .ticket { flex: auto; }
}

/* Sizes, from the most room to the least. Each block gives only what differs from those above it. */
main {
  --prompt-type: 1.12rem; --prompt-leading: 1.4;
  --tip-type: 1em; --tip-leading: 1.4;
  --readout-type: 1.45rem; --readout-leading: 1.4;
  --clock-width: 3.7rem; --clock-type: 1.3rem;
  --carried-type: 0.8rem; --scale-type: 0.85rem;
  --picker-height: 2.6rem; --picker-type: 1.1rem; --picker-gap: 0.35rem;
  --footer-gap: 0.85rem;
}

/* A narrow window. */
@media (max-width: 52rem) {
  main {
    --prompt-type: 1rem;
    --tip-type: 0.95rem;
    --readout-type: 1.25rem;
    --clock-width: 3rem; --clock-type: 1.1rem;
    --footer-gap: 0.5rem;
  }
}

/* A short window. */
@media (max-height: 42rem) and (orientation: portrait), (max-height: 26rem) {
  main {
    --prompt-type: 0.92rem; --prompt-leading: 1.25;
    --tip-type: 0.88rem; --tip-leading: 1.2;
    --readout-type: 1.1rem; --readout-leading: 1.1;
    --picker-height: 2rem; --picker-gap: 0.25rem;
    --footer-gap: 0.3rem;
  }
}

/* Large text on a phone, by the query that style.css explains. Sizes in pixels don't grow with it. */
@media (max-width: 19.9rem) and (max-height: 39.9rem) and (orientation: portrait),
  (max-width: 26rem) and (min-height: 640px) and (max-height: 39.9rem) {
  main {
    --prompt-type: max(17px, 0.85rem); --prompt-leading: 1.2;
    --readout-type: var(--prompt-type); --readout-leading: 1.2;
    --clock-width: 54px; --clock-type: 21px;
    --carried-type: max(13px, 0.65rem); --scale-type: var(--carried-type);
    --picker-height: 40px; --picker-type: max(18px, 0.95rem); --picker-gap: 5px;
    --footer-gap: 5px;
  }

  /* It has a layout of its own too, in which the machine takes the room that the ticket leaves. */
  main { display: flex; flex-direction: column; gap: 8px; }
  .slate { flex: 1 1 0; min-height: 160px; }
  .ticket { flex: 0 1 auto; gap: 6px; }
  .ledge, .tip { display: none; }
  .ticket > header h2, .ticket > footer button { font-size: var(--prompt-type); line-height: 1.2; }
  .ticket > footer button { min-height: 46px; }
  .travel-slider input[type="range"] { height: 36px; }
}
