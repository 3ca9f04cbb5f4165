/* The drawing has to fill the element exactly, or the pointer would miss its tile. */
svg {
  display: block;
  width: min(100cqw, 100cqh * 1080 / 716);
  overflow: visible;
  border-radius: 12px;
  cursor: pointer;
  touch-action: none;
  user-select: none;
}

svg:focus:not(:focus-visible) { outline: none; }
