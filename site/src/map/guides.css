.anchor { fill: #ffffff70; }
.cursor path { fill: #ffffff30; stroke: white; stroke-width: 3; stroke-linejoin: round; }
.cursor text { fill: var(--ink); font-size: 12px; font-weight: 700; text-anchor: middle; }
.site { fill: #ffffffa0; stroke: #e0568f; stroke-width: 3; stroke-linejoin: round; }
