.route { fill: none; stroke: #c4432f; stroke-width: 3.2; stroke-linecap: round; stroke-dasharray: 0.1 7.5; }
.wheel { fill: #ffffff90; stroke: var(--ink); stroke-width: 2.6; }
.frame { fill: none; stroke: #a82f1e; stroke-width: 3.6; stroke-linecap: round; stroke-linejoin: round; }
.figure { stroke: var(--ink); stroke-width: 1.1; stroke-linejoin: round; }
.body { fill: var(--shirt); }
.face { fill: var(--skin); }
