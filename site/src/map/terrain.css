.sun { fill: #ffd66b; }
.glow { fill: #ffe9a8; opacity: 0.5; }
.far-hills { fill: #b5d6cd; }
.cloud { fill: white; opacity: 0.9; }

.level-0 { --ground: #9fcb7c; }
.level-1 { --ground: #b2d483; }
.level-2 { --ground: #c5da8a; }
.level-3 { --ground: #d6dd94; }
.level-4 { --ground: #e2dba0; }
.level-5 { --ground: #e4d3a6; }
.level-6 { --ground: #e0cdb2; }
.level-7 { --ground: #e6dccf; }
.level-8 { --ground: #f6f3ee; }
.water { --ground: #7cc3dc; }
.sand { --ground: #f5e2ae; }
.wheat { --ground: #f2cd66; }

.top { fill: var(--ground); stroke: color-mix(in srgb, var(--ground), white 28%); stroke-width: 1.2; }
.woods .top { fill: color-mix(in srgb, var(--ground), #3f7d4e 32%); }
.water .top { stroke: #84c8e0; }
.wall { fill: #bd9566; }
.wall.shaded { fill: #9c7650; }
.water .wall { fill: #5aa9c8; }
.water .wall.shaded { fill: #4893b4; }

.rim, .strata, .ripple, .tuft, .pebbles, .ear { fill: none; stroke-linecap: round; }
.rim { stroke: #6b563480; stroke-width: 1.6; }
.strata { stroke: #5e432838; }
.ripple { stroke: #d3eef6; stroke-width: 2; }
.tuft { stroke: #4d6b2f45; stroke-width: 1.5; }
.pebbles { stroke: #d3b877; stroke-width: 3; }
.ear { stroke: #b98a24; stroke-width: 1.4; }

.shadow { fill: #23401f2e; }
.trunk { stroke: #6d4a2f; stroke-width: 3.5; }
.shade-0 .leaves { fill: #3d7f55; }
.shade-1 .leaves { fill: #4f9459; }
.shade-2 .leaves { fill: #2f6d54; }
.sheen { fill: #ffffff24; }
