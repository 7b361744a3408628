.note { color: var(--faded-ink); font-size: 0.95rem; text-align: center; }
.invitation { color: var(--blue-ink); }
.pair { display: grid; grid-template-columns: minmax(0, 1fr) auto; gap: 0.5rem; }
.ticket .pair button { padding-inline: 0.6rem; line-height: 1.1; white-space: normal; }

@media (max-width: 52rem) and (orientation: portrait) {
  main { grid-template-rows: minmax(11rem, 1fr) minmax(0, auto); }
}
