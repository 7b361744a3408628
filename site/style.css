@import "stet/look";

@palette { color: #8f2f1d; gray: warm }

:root {
  --radius: 6px;
  --font-sans: "Iowan Old Style", "Palatino Linotype", Palatino, Charter, Georgia, "Liberation Serif", serif;
  --font-heading: var(--font-sans);
  --font-size: 17px;
  --chalk: #f6f3ea;
  --blue-chalk: #7fd0ff;
  --red-chalk: #ff9c8a;
  --brass: #e3bd68;
  --paper: #f4ebd5;
  --ink: #2d2115;
  --faded-ink: #66553f;
  --blue-ink: #17578a;
  --red-ink: #8f2f1d;
  --green-ink: #2c6134;
  --ticket-padding: 1.4rem;
  --rule: #d3c3a0;
  --plain-button: #e5d6b2;
  --plain-button-hover: #dbc99e;
}

/* A walnut bench under a lamp. */
body {
  margin: 0;
  background:
    radial-gradient(120% 90% at 30% 0%, rgb(255 196 120 / 0.16), transparent 60%),
    repeating-linear-gradient(1.2deg, rgb(0 0 0 / 0.1) 0 1px, transparent 1px 7px, rgb(0 0 0 / 0.06) 7px 10px, transparent 10px 23px),
    repeating-linear-gradient(-0.6deg, rgb(255 210 160 / 0.03) 0 3px, transparent 3px 37px),
    #2e1d12;
}

.workshop {
  display: grid;
  grid-template-rows: auto minmax(0, 1fr);
  gap: 0.9rem;
  box-sizing: border-box;
  height: 100dvh;
  min-height: 32rem;
  max-width: 110rem;
  margin: 0 auto;
  padding: 0.9rem 1.5rem 1.5rem;
  background: none;
}

main {
  display: grid;
  grid-template-columns: minmax(0, 1fr) min(clamp(22rem, 29vw, 26rem), 50%);
  grid-template-rows: minmax(0, 1fr);
  gap: 1.4rem;
  outline: none;
}

/* The slate that the machine is mounted on. */
.slate {
  container-type: inline-size;
  position: relative;
  display: flex;
  flex-direction: column;
  border: 9px solid #6b4526;
  border-color: #805631 #58371d #472b16 #734b29;
  border-radius: 10px;
  background:
    radial-gradient(40% 22% at 78% 84%, rgb(255 255 255 / 0.035), transparent),
    radial-gradient(30% 34% at 12% 70%, rgb(255 255 255 / 0.03), transparent),
    radial-gradient(110% 110% at 32% 18%, #2e4541, #1b2b2a 62%, #131f1f);
  box-shadow: inset 0 3px 18px rgb(0 0 0 / 0.6), 0 10px 24px rgb(0 0 0 / 0.5);
}

/* A stick of chalk lies on its ledge. */
.slate::after {
  content: "";
  position: absolute;
  right: 7%;
  bottom: -7px;
  width: 4.2rem;
  height: 11px;
  border-radius: 3px 6px 5px 3px;
  background: linear-gradient(#fff, #e6e1d4 55%, #aba596);
  box-shadow: 2px 3px 4px rgb(0 0 0 / 0.55);
  rotate: -2deg;
}

.bench { flex: 1 1 0; width: 100%; min-height: 0; user-select: none; }

/* A strip along the bottom of the slate, for a hint or a control. */
.ledge {
  display: flex;
  flex: none;
  align-items: center;
  justify-content: center;
  gap: 0.9rem;
  height: 2.9rem;
  margin: 0;
  padding: 0 1rem;
  background: rgb(0 0 0 / 0.2);
  color: #c9d3cd;
  font-style: italic;
  line-height: 1.1;
  text-align: center;
}

.bench.windable { cursor: grab; touch-action: none; }
.bench.windable:active { cursor: grabbing; }

/* The paper job ticket beside it. */
.ticket {
  position: relative;
  display: flex;
  flex-direction: column;
  gap: 0.85rem;
  padding: var(--ticket-padding) var(--ticket-padding) 0;
  overflow-y: auto;
  border-radius: 3px;
  background: linear-gradient(#fbf5e6, var(--paper) 60%);
  font-variant-numeric: lining-nums;
  box-shadow: 0 10px 24px rgb(0 0 0 / 0.5);
  color: var(--ink);
  line-height: 1.4;
}

/* The rule has no weight of its own, so that any class can put a margin back. */
:where(.ticket) :where(h2, h3, p, ol, ul, dl, dd, hgroup, fieldset) { margin: 0; }
.ticket > * { flex-shrink: 0; }
.ticket h2 { font-size: 1.6rem; font-weight: 600; line-height: 1.15; }

.ticket > footer button { min-height: 2.7rem; font-size: 1.05rem; }
.ticket > footer button:not(.primary) { background: var(--plain-button); color: var(--ink); }
.ticket > footer button:not(.primary):hover { background: var(--plain-button-hover); }

.eyebrow {
  color: var(--faded-ink);
  font-size: 0.78rem;
  letter-spacing: 0.12em;
  text-transform: uppercase;
}

.ticket > header { display: flex; align-items: center; justify-content: space-between; gap: 1rem; }

/* The main button stays in view when the ticket has to scroll. */
:where(.ticket) > footer {
  position: sticky;
  bottom: 0;
  display: grid;
  gap: 0.5rem;
  margin: auto -0.4rem 0;
  padding: 0.5rem 0.4rem var(--ticket-padding);
  background: linear-gradient(transparent, var(--paper) 0.5rem);
}

dialog { background: var(--paper); color: var(--ink); }
dialog button:not(.primary, .danger) { background: var(--plain-button); }

/* The look fills a slider up to its thumb, which would mislead on one that starts in the middle. */
main input[type="range"] {
  width: 100%;
  height: 1.9rem;
  margin: 0;
  padding: 0;
  border: 0;
  appearance: none;
  background: linear-gradient(var(--track-color, var(--faded-ink)) 0 0) center / 100% 3px no-repeat;
  cursor: pointer;
}

main input[type="range"]::-webkit-slider-runnable-track { height: auto; background: none; }
main input[type="range"]::-moz-range-track { background: none; }
main input[type="range"]::-moz-range-progress { background: none; }

main input[type="range"]::-webkit-slider-thumb {
  margin: 0;
  border: 0;
  box-shadow: none;
  width: 1.25rem;
  height: 1.25rem;
  border-radius: 50%;
  appearance: none;
  background: var(--thumb-color, var(--blue-ink));
}

main input[type="range"]::-moz-range-thumb {
  width: 1.25rem;
  height: 1.25rem;
  border: 0;
  border-radius: 50%;
  background: var(--thumb-color, var(--blue-ink));
}

@media (max-width: 52rem) and (orientation: portrait) {
  :root { --ticket-padding: 0.75rem; --font-size: 16px; }
  .workshop { gap: 0.4rem; padding: 0.4rem 0.5rem 0.5rem; }
  /* The slate gives way on a short phone, to leave the ticket room for a question and its answers. */
  :root { --slate-height: min(86vw, 44dvh, max(100dvh - 21.5rem, 11rem)); }
  main { grid-template: var(--slate-height) minmax(0, 1fr) / minmax(0, 1fr); gap: 0.6rem; }
  .slate { border-width: 5px; }
  .slate::after { display: none; }
  .ledge { height: 2.1rem; padding: 0 0.6rem; font-size: 0.85rem; }
  .ticket { gap: 0.55rem; }
  .ticket h2 { font-size: 1.25rem; }
}

/* Large text on a phone. A query can't ask how large the browser's text is, but its rem is that
   size. With the ordinary 16 pixels, 20rem is 320 pixels and 40rem is 640. A max-width or a
   max-height includes its limit, so 19.9rem and 39.9rem mean "under 20rem" and "under 40rem".
   - No phone is under 320 pixels wide, so one that's under 20rem wide has large text.
   - A window that's 640 pixels high or more is only under 40rem high if a rem is over 16 pixels.
     This catches text that's just a little larger, in a window as narrow as a phone's.
   A window that's 40rem high has room enough as it is, so neither takes it in.
   asking.css and masthead.css have this query too, and the three have to stay the same. */
@media (max-width: 19.9rem) and (max-height: 39.9rem) and (orientation: portrait),
  (max-width: 26rem) and (min-height: 640px) and (max-height: 39.9rem) {
  .workshop:has(.progress) { --ticket-padding: 12px; --slate-height: 36dvh; min-height: 0; }
  .eyebrow { font-size: max(12.5px, 0.65rem); letter-spacing: 0; }
}

/* A phone on its side. */
@media (max-height: 32rem) and (orientation: landscape) {
  :root { --ticket-padding: 0.6rem; --font-size: 14px; }
  .workshop { min-height: 0; gap: 0.3rem; padding: 0.2rem 0.6rem 0.6rem; }
  main { gap: 0.6rem; }
  .ledge { height: 2.1rem; }
  .ticket { gap: 0.4rem; }
  .ticket h2 { font-size: 1.15rem; }
}
