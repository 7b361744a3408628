.crib { display: grid; gap: clamp(0.3rem, 1.3vh, 1rem); padding: 0; list-style: none; }
li { display: grid; grid-template-columns: 4.8rem 1fr; gap: 0.8rem; align-items: center; margin: 0; font-size: 0.95rem; line-height: 1.25; }
svg { width: 100%; fill: var(--ink); }
.sketch { fill: #e6cf94; stroke: var(--ink); stroke-width: 0.8; }
.band { fill: none; stroke: #8a4a20; stroke-width: 2.2; }

@media (max-width: 40rem) {
  .crib { gap: 0.2rem; }
  li { grid-template-columns: 3.4rem 1fr; font-size: 0.9rem; }
}
