.brass { --light: #f0cf7a; --mid: #c2943a; --dark: #84591c; --edge: #422b0b; }
.copper { --light: #eeac80; --mid: #bb6d42; --dark: #7c3f22; --edge: #3e1d0e; }
.steel { --light: #b3bfc6; --mid: #7a8891; --dark: #525e67; --edge: #242c32; }
.blued { --light: #7f9bd0; --mid: #47609a; --dark: #2a3a66; --edge: #111a33; }

.light { stop-color: var(--light); }
.mid { stop-color: var(--mid); }
.dark { stop-color: var(--dark); }

.shadow { fill: rgb(0 0 0 / 0.42); fill-rule: evenodd; }
.body { fill-rule: evenodd; stroke: var(--edge); stroke-width: 0.3; stroke-linejoin: round; }
.groove { fill: none; stroke: var(--edge); stroke-width: 0.25; opacity: 0.45; }
.drilling { fill: var(--edge); stroke: var(--light); stroke-width: 0.25; stroke-opacity: 0.5; }

.chalk-mark path { fill: none; stroke-linecap: round; }
.smudge { stroke: rgb(20 16 8 / 0.45); stroke-width: 3.9; }
.stroke { stroke: #fff; stroke-width: 2.8; }

.belt path { fill: none; }
.belt-shadow { stroke: rgb(0 0 0 / 0.4); stroke-width: 2.8; }
.belt-edge { stroke: #2a1408; stroke-width: 3; }
.leather { stroke: #a65f30; stroke-width: 2.3; }
.stitches { stroke: #f3d9ae; stroke-width: 0.5; }

.collet { fill: #d8bd78; stroke: #422b0b; stroke-width: 0.3; }
.screw { fill: #34487d; stroke: #111a33; stroke-width: 0.3; }
.slot { stroke: #0c1226; stroke-width: 0.7; }

.crank path { stroke-linecap: round; }
.arm-shadow { stroke: rgb(0 0 0 / 0.4); stroke-width: 4; }
.arm-edge { stroke: #0e1114; stroke-width: 4.2; }
.arm { stroke: #434b53; stroke-width: 3.2; }
.knob { fill: #a8301f; stroke: #3d0e07; stroke-width: 0.4; }
.glint { fill: #fff; opacity: 0.35; }
