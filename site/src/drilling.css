main.ending { grid-template: minmax(0, auto) / minmax(0, 24rem); place-content: safe center; text-align: center; }
.ending :global(.slip-sketch) { align-self: center; width: min(9rem, 20dvh); }
.drill-tally { display: flex; justify-content: center; gap: 2rem; padding: 0; list-style: none; }
li { margin: 0; }
strong { font-size: 2rem; line-height: 1; }
.advice { color: var(--faded-ink); font-style: italic; }

@media (max-height: 26rem) {
  .ending :global(.slip-sketch) { display: none; }
}
