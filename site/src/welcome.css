.note { color: var(--faded-ink); font-size: 0.95rem; text-align: center; }
.invitation { color: var(--blue-ink); }

@media (max-width: 52rem) and (orientation: portrait) {
  main { grid-template-rows: minmax(11rem, 1fr) minmax(0, auto); }
}
