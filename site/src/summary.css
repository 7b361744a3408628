main.summary {
  grid-template: auto / minmax(17rem, 21rem) minmax(29rem, 43rem);
  place-content: safe center;
  overflow-y: auto;
}

.result { text-align: center; }
.result > h2 { font-size: 1.9rem; }
.result > footer { position: static; }
.rounds { padding-bottom: var(--ticket-padding); }
.rounds hgroup p, .shared, .best, .no-record { color: var(--faded-ink); font-size: 0.92rem; overflow-wrap: anywhere; }
.habit { color: var(--red-ink); }

.medal { display: grid; place-items: center; align-self: center; width: 11.5rem; }
.medal > * { grid-area: 1 / 1; }
.medal svg { width: 100%; filter: drop-shadow(1px 3px 3px rgb(60 35 0 / 0.4)); }
.medal path { fill: #cfa245; stroke: #6b4716; stroke-width: 0.3; }
.medal circle { fill: #f0d690; stroke: #84591c; stroke-width: 0.4; }
.total { position: relative; }
.total strong { display: block; font-size: 3.2rem; line-height: 1; }

@media (prefers-reduced-motion: no-preference) {
  .medal path { animation: turn 60s linear infinite; }
}

@keyframes turn {
  to { rotate: 1turn; }
}

@media (max-width: 52rem) {
  main.summary { grid-template: max-content max-content / minmax(0, 1fr); }
  .medal { width: 9rem; }
  .total strong { font-size: 2.5rem; }
}

/* A data table reaches a little past its box, which is more than a narrow ticket has to spare. */
.day-book { margin-inline: 0; padding-inline: 0; }
.day-book :global(tr > :is(th, td)) { white-space: normal; }
.day-book :global(tr > td) { padding-block: 0.45rem; }
.day-book :global(td.guess) { color: var(--blue-ink); }
.day-book :global(td.earned) { font-weight: 700; }
button.link { min-height: 0; color: var(--red-ink); font-size: inherit; text-align: left; white-space: normal; }

/* The verdicts' column, which a phone goes without. A heading takes no class, so it goes by its label. */
.day-book :global(:is(th[aria-label="Verdict"], td.remark)) { padding-left: 1.4rem; }

@media (max-width: 40rem) {
  .day-book :global(:is(th[aria-label="Verdict"], td.remark)) { display: none; }
}

/* The titles wrap before a guess does. In a wide typeface, they may have to break a word. */
@media (max-width: 24rem) {
  .day-book :global(tr > :is(th, td)) { padding-inline: 0.2rem; }
  .day-book :global(td.guess) { width: 3.8rem; }
  button.link { overflow-wrap: anywhere; }
}
