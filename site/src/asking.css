.prompt { font-size: 1.12rem; }

/* These words stand in two lines beside the clock, where they take none of a phone's height. */
.carried { flex: none; width: 5.8em; margin-left: auto; color: var(--green-ink); font-size: 0.8rem; line-height: 1.15; text-align: right; }
.ticket > header { gap: 0.4rem; }

.readout {
  color: var(--blue-ink);
  font-size: 1.45rem;
  font-weight: 600;
  font-variant-numeric: tabular-nums;
  text-align: center;
  white-space: nowrap;
}

.readout.blank { color: var(--faded-ink); font-style: italic; font-weight: 400; }

.scale {
  display: flex;
  justify-content: space-between;
  margin-inline: -0.4rem;
  color: var(--faded-ink);
  font-size: 0.85rem;
}

.scale span { width: 2rem; text-align: center; }

.turn-picker { display: grid; grid-template-columns: repeat(6, minmax(0, 1fr)); gap: 0.35rem; }

.turn-picker label {
  position: relative;
  display: flex;
  align-items: center;
  justify-content: center;
  height: 2.6rem;
  border: 1px solid #ab9770;
  border-radius: var(--radius);
  background: #fffaf0;
  font-size: 1.1rem;
}

.turn-picker input { position: absolute; inset: 0; width: 100%; height: 100%; margin: 0; opacity: 0; cursor: pointer; }
.turn-picker label:hover { border-color: var(--blue-ink); }
.turn-picker label:has(:focus-visible) { outline: 2px solid var(--blue-ink); outline-offset: 2px; }
.turn-picker label.chosen { border-color: var(--blue-ink); background: var(--blue-ink); color: #fff; }

footer { gap: 0.85rem; }

.tip {
  padding: 0.1rem 0 0.1rem 0.8rem;
  border-left: 3px solid var(--rule);
  color: var(--faded-ink);
  font-style: italic;
}

@media (max-width: 52rem) {
  .prompt { font-size: 1rem; }
  .readout { font-size: 1.25rem; }
  .tip { font-size: 0.95rem; }
  footer { gap: 0.5rem; }
}

@media (max-height: 42rem) and (orientation: portrait), (max-height: 26rem) {
  .prompt { font-size: 0.92rem; line-height: 1.25; }
  .tip { font-size: 0.88rem; line-height: 1.2; }
  .readout { font-size: 1.1rem; line-height: 1.1; }
  .turn-picker { gap: 0.25rem; }
  .turn-picker label { height: 2rem; }
  footer { gap: 0.3rem; }
}

/* On the smallest phones, a title that wrapped would push the question under the footer. */
@media (max-width: 22rem), (max-width: 37rem) and (orientation: landscape) {
  header:has(.carried) h2 { font-size: 1.05rem; }
}

/* Where it can spare a little, the slate gives way so that the tip shows whole. */
@media (max-width: 52rem) and (min-height: 38rem) and (orientation: portrait) {
  main { display: flex; flex-direction: column; }
  .slate { flex: 0 100000 var(--slate-height); min-height: 13rem; }
  .ticket { flex: auto; }
}

/* The crib is only shown where there's room to spare. */
.reminder { display: none; margin-top: auto; }

@media (min-width: 52.01rem) and (min-height: 52rem) {
  .reminder { display: block; }
}
