.prompt { font-size: 1.12rem; }

.readout {
  padding-top: 0.5rem;
  color: var(--blue-ink);
  font-size: 1.45rem;
  font-weight: 600;
  font-variant-numeric: tabular-nums;
  text-align: center;
  white-space: nowrap;
}

.readout.blank { color: var(--faded-ink); font-style: italic; font-weight: 400; }

.scale {
  display: flex;
  justify-content: space-between;
  margin-inline: -0.4rem;
  color: var(--faded-ink);
  font-size: 0.85rem;
}

.scale span { width: 2rem; text-align: center; }
.hint { padding-top: 0.6rem; color: var(--faded-ink); font-size: 0.9rem; text-align: center; }

.tip {
  margin-top: auto;
  padding-top: 0.8rem;
  border-top: 1px solid var(--rule);
  font-style: italic;
}

@media (max-width: 52rem) {
  .prompt { font-size: 1rem; }
  .readout { padding-top: 0; font-size: 1.25rem; }
  .hint { padding-top: 0.2rem; }
}
