/* The points are stamped on the ticket. */
.points {
  padding: 0.1rem 0.55rem;
  border: 3px double currentColor;
  border-radius: 6px;
  color: var(--red-ink);
  font-size: 1.5rem;
  font-weight: 700;
  rotate: -6deg;
}

.points.good { color: var(--green-ink); }

@media (prefers-reduced-motion: no-preference) {
  .points { animation: stamp 0.25s ease-in; }
}

@keyframes stamp {
  from { scale: 1.5; opacity: 0; }
}

.figures { display: grid; grid-template-columns: auto 1fr; gap: 0.1rem 0.8rem; align-items: baseline; }
.figures dt { color: var(--faded-ink); font-size: 0.95rem; }
.figures dd { font-size: 1.12rem; font-weight: 600; }
.guessed { color: var(--blue-ink); }
