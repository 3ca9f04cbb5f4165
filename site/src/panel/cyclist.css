.leg, .shirt, .arm, .smile, .vents { fill: none; stroke-linecap: round; stroke-linejoin: round; }

.leg { stroke: #44506b; }
.leg.far { stroke: #2d3549; }
.shirt { stroke: var(--shirt); }
.arm { stroke: color-mix(in srgb, var(--shirt), black 18%); }
.skin { fill: var(--skin); }
.hair { fill: var(--hair); }
.helmet { fill: var(--shirt); }
.vents { stroke: #ffffffb0; stroke-width: 1.8; }
.cheek { fill: #e2574c50; }
.eye { fill: var(--ink); }
.smile { stroke: var(--ink); stroke-width: 1.1; }
.tuba { fill: #f6c744; stroke: #a87a12; }
