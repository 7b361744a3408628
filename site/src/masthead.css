header { display: flex; align-items: center; gap: 0.4rem; min-height: 2.4rem; color: var(--chalk); }
h1 { margin: 0 auto 0 0; color: var(--brass); font-size: 1.55rem; font-style: italic; font-weight: 500; letter-spacing: 0; }
button { flex: none; color: var(--chalk); }
button:hover { background: rgb(255 255 255 / 0.12); }
button:focus-visible { outline-color: var(--brass); }

.progress { display: flex; align-items: center; gap: 0 0.9rem; margin-right: 0.6rem; }
.pips { display: flex; gap: 0.3rem; }
.score { min-width: 5rem; margin: 0; font-variant-numeric: lining-nums; text-align: right; white-space: nowrap; }

.pip { width: 0.75rem; height: 0.75rem; border: 1.5px solid var(--brass); border-radius: 50%; }
.due { opacity: 0.4; }
.spot_on, .close { background: var(--brass); }
.short, .long { background: linear-gradient(transparent 50%, var(--brass) 50%); }
.no_points { border-color: var(--red-chalk); }

@media (max-width: 52rem) {
  header { gap: 0; padding-left: 0.25rem; }
  h1 { font-size: clamp(0.9rem, 4vw, 1.3rem); line-height: 1.1; }
  .progress { flex-direction: column; align-items: end; margin-inline: 0.4rem; }
  .pips { gap: 0.12rem; }
  .pip { width: 0.5rem; height: 0.5rem; border-width: 1px; }
  .score { font-size: 0.85rem; }
}

/* Large text on a phone, by the query that style.css explains. The title gives way to the score, and
   only a screen reader has it. */
@media (max-width: 19.9rem) and (max-height: 39.9rem) and (orientation: portrait),
  (max-width: 26rem) and (min-height: 640px) and (max-height: 39.9rem) {
  header:has(.progress) h1 { position: absolute; clip-path: inset(50%); }
  .progress { margin-left: auto; }
}
