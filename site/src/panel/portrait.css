.portrait { display: block; flex: none; width: 100%; border-radius: 12px; background: linear-gradient(#cfe9f0, #f4f3dc); }

.hills { fill: #cde3bb; }
.slope { transition: rotate 0.35s; }
.verge { fill: #b2d483; }
.road { fill: #e9dab4; }

.frame, .fitting, .spokes, .tire { fill: none; stroke-linecap: round; stroke-linejoin: round; }
.frame { stroke: #c4432f; stroke-width: 3.4; }
.fitting { stroke: var(--ink); stroke-width: 2.8; }
.spokes { stroke: #8a8378; stroke-width: 1.1; }
.tire { stroke: var(--ink); stroke-width: 4.5; }
.chainring { fill: #ddd6c8; stroke: var(--ink); stroke-width: 1.3; }
.basket { fill: #e6bc82; stroke: #9c7650; stroke-width: 1.3; }
.pennant { fill: #eea92b; }

text { fill: var(--ink); font-size: 12px; font-weight: 700; text-anchor: middle; }
tspan { font-weight: 400; }
