.sign text { font-size: 11.5px; font-weight: 700; text-anchor: middle; fill: var(--ink); }
.slope path { fill: #d23f31; }
.slope circle { fill: white; stroke: #d23f31; stroke-width: 3.2; }
.corner path { fill: #ffd24d; stroke: var(--ink); stroke-width: 1.3; stroke-linejoin: round; }
