.finding, .trap-line {
  padding: 0.5rem 0.7rem;
  border-left: 3px solid var(--red-ink);
  background: rgb(200 60 30 / 0.08);
  font-size: 0.98rem;
  line-height: 1.32;
}

.trap-line { border-color: var(--faded-ink); background: rgb(102 85 63 / 0.1); }

.by-hand { --thumb-color: var(--chalk); --track-color: rgb(255 255 255 / 0.3); }
.by-hand :is(span, button) { flex: none; }
.by-hand input { max-width: 24rem; }
.by-hand button { color: var(--chalk); }
.by-hand button:hover { background: rgb(255 255 255 / 0.12); }
.by-hand :focus-visible { outline-color: var(--brass); }

@container (max-width: 32rem) {
  .by-hand { gap: 0.3rem; padding-right: 0.3rem; }
  .by-hand span { display: none; }
}
