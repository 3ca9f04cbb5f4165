.name rect { fill: var(--ink); }
.name text { fill: var(--paper); font-size: 12px; font-weight: 700; text-anchor: middle; }
.missed rect { fill: #b83a28; }

#trouble circle { fill: #d23f3130; stroke: #d23f31; stroke-width: 3; stroke-dasharray: 7 5; }
