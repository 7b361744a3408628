main { grid-template: minmax(0, auto) / minmax(0, 46rem); place-content: safe center; }
.ticket { padding-bottom: var(--ticket-padding); outline: none; }
button { flex: none; background: var(--plain-button); color: var(--ink); }
button:hover { background: var(--plain-button-hover); }
.clear { align-self: start; }

.extent, .advice { color: var(--faded-ink); font-size: 0.95rem; line-height: 1.3; }
.tally, .slips { padding: 0; list-style: none; }
li { margin: 0; }
.tally { display: flex; gap: 1.6rem; }
.tally strong { font-size: 1.5rem; line-height: 1; }

.slips li {
  display: grid;
  grid-template-columns: 5.2rem minmax(0, 1fr) auto;
  gap: 0.1rem 0.8rem;
  align-items: center;
  padding: 0.55rem 0.5rem;
  border-top: 1px solid var(--rule);
}

.slips :global(.slip-sketch) { grid-row: span 2; }
.usual { background: rgb(200 60 30 / 0.08); }
.usual .eyebrow { color: var(--red-ink); }
h3 { font-size: 1.12rem; font-weight: 600; }
.count { display: inline-block; min-width: 1.7em; margin-left: 0.2rem; border-radius: 1em; background: var(--ink); color: var(--paper); font-size: 0.9rem; text-align: center; }
.usual .count { background: var(--red-ink); }
.drilled { color: var(--blue-ink); font-size: 0.9rem; }
.drill { grid-area: 1 / 3 / span 2; }

@media (max-width: 40rem) {
  .slips li { grid-template-columns: 3.6rem minmax(0, 1fr) auto; gap: 0.2rem 0.6rem; padding-inline: 0.3rem; }
  .slips :global(.slip-sketch), .drill { grid-row: 1; }
  .advice { grid-column: 1 / -1; }
}
