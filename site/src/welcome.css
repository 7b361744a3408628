footer { margin-top: auto; }
.note { color: var(--faded-ink); font-size: 0.95rem; text-align: center; }
.invitation { color: var(--blue-ink); }
