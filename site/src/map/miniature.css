.miniature { display: block; width: 100%; border-radius: 12px; background: #eef4ea; }

/* At this size a pale street would be lost in the land. */
.miniature :global(.edge) { stroke: var(--ink); stroke-width: 25; }
