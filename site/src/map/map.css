/* The drawing has to fill the element exactly, or the pointer would miss its tile. */
svg {
  grid-area: 1 / 1;
  width: min(100cqw, 100cqh * 1080 / 716);
  overflow: visible;
  border-radius: 12px;
  cursor: pointer;
  touch-action: none;
  user-select: none;
}

/* A press goes through everything but a road, a building or a round sign. */
#map > :global(*) { pointer-events: none; }
#map > :global(:is(.edge, .surface, [data-place], .slope)) { pointer-events: auto; }

#traffic { pointer-events: none; will-change: transform; }
svg:focus:not(:focus-visible) { outline: none; }
