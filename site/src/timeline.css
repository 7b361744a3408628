figure { margin: 0; }
figcaption { margin: 0 0 0.2rem; color: var(--faded-ink); font-size: 0.85rem; font-style: italic; text-align: right; }
svg { display: block; width: 100%; }
text { fill: var(--faded-ink); font-size: 12.5px; dominant-baseline: central; }
.turn { text-anchor: middle; }
.pin { fill: var(--blue-ink); }
.pinned { fill: #fff; font-weight: 700; }
.grid { stroke: var(--rule); }
.track { stroke: var(--faded-ink); stroke-width: 1.5; }
.start { fill: var(--faded-ink); }
.return { fill: #fff; stroke: var(--ink); stroke-width: 2; }
.playhead { stroke: var(--faded-ink); stroke-width: 2; stroke-linecap: round; }
.together { stroke: #8fc08a; stroke-width: 18; }
