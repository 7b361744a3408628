.callout { --tag-ink: var(--ink); --tag-paper: var(--paper); }
.callout.blamed { --tag-ink: #6d1707; --tag-paper: var(--red-chalk); }
.leader { stroke: var(--tag-paper); stroke-width: calc(0.2 * var(--unit)); }
.tag rect { fill: var(--tag-paper); stroke: rgb(0 0 0 / 0.5); stroke-width: 0.2; }
.tag circle { fill: var(--tag-ink); }
.tag text { font-weight: 700; text-anchor: middle; dominant-baseline: central; }
.tag-number { fill: var(--tag-paper); font-size: 2.4px; }
.tag-ratio { fill: var(--tag-ink); font-size: 2.9px; }

@media (max-width: 40rem) {
  .tag { scale: 1.35; }
}

.stages :global(tr:has(.blamed) td) { background: rgb(200 60 30 / 0.1); }
.stages :global(.stage-ratio) { font-weight: 700; }

.stage {
  display: grid;
  grid-template-columns: 1.45rem auto;
  column-gap: 0.55rem;
  align-items: center;
  line-height: 1.2;
  white-space: normal;
}

small { color: var(--faded-ink); font-size: 0.84rem; }

.stage-number {
  grid-row: span 2;
  display: grid;
  place-items: center;
  height: 1.45rem;
  border-radius: 50%;
  background: var(--ink);
  color: var(--paper);
  font-size: 0.9rem;
  font-weight: 700;
}

.stage.blamed { color: var(--red-ink); }
.blamed .stage-number { background: var(--red-ink); }

@media (prefers-reduced-motion: no-preference) {
  .callout, .stage { animation: appear 0.35s; }
}

@keyframes appear {
  from { opacity: 0; }
}
