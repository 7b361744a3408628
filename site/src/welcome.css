.note { color: var(--faded-ink); font-size: 0.95rem; text-align: center; }
.invitation { color: var(--blue-ink); }
.pair { display: grid; grid-template-columns: minmax(0, 1fr) auto; gap: 0.5rem; }
.ticket .pair button { padding-inline: 0.6rem; line-height: 1.1; white-space: normal; }

@media (max-width: 52rem) and (orientation: portrait) {
  /* The slate takes what the ticket leaves, so that the buttons don't cover the rules. */
  main { grid-template-rows: minmax(6rem, 1fr) minmax(0, auto); }
}

@media (max-height: 42rem) and (orientation: portrait) {
  .ticket { gap: 0.4rem; }
  .ticket > p { font-size: 0.92rem; line-height: 1.25; }
  .ticket > footer { gap: 0.35rem; }
  .ticket > footer button { min-height: 2.4rem; font-size: 1rem; }
}
