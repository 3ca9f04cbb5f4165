.edge, .surface, .planks, .reflection, .steep { fill: none; stroke-linecap: round; stroke-linejoin: round; }

.edge { stroke: #96825d; stroke-width: 18; }
.surface { stroke: #fbf3dd; stroke-width: 14.5; }
.edge.ramp { stroke: #7d766c; stroke-width: 20; }
.surface.ramp { stroke: #f3ead8; stroke-width: 13; }
.edge.bridge { stroke: #8c3f2f; stroke-width: 22; }
.surface.bridge { stroke: #e6bc82; stroke-width: 15; }
.planks { stroke: #b9874e; stroke-width: 15; stroke-dasharray: 1.3 5.5; stroke-linecap: butt; }
.reflection { stroke: #1e5c7840; stroke-width: 22; }
.steep { stroke: #f2a58c; stroke-width: 13; stroke-dasharray: 7 10; stroke-dashoffset: -1.5; stroke-linecap: butt; }
