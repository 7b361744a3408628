svg { width: 100%; fill: var(--ink); }
.line { fill: none; stroke: var(--ink); stroke-width: 1.4; stroke-linecap: round; stroke-linejoin: round; }
.mistake { stroke: #c0270f; stroke-width: 2.2; }
.imagined { stroke-dasharray: 2.5 4; }
