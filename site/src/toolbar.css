.toolbar {
  display: flex;
  flex-wrap: wrap;
  gap: 6px 14px;
  align-items: center;
  justify-content: center;
  justify-self: center;
  padding: 7px 10px;
  border-radius: 16px;
  background: var(--paper);
  box-shadow: 0 2px 10px #4a3a1c26;
}

.tools { display: flex; gap: 4px; }
.tools button { min-height: 42px; border-color: transparent; background: none; box-shadow: none; }
.tools button:hover { background: #f3ead6; }
.tools button[aria-pressed="true"] { background: var(--ink); color: var(--paper); }

.coin {
  display: inline-grid;
  place-items: center;
  width: 19px;
  height: 19px;
  border-radius: 50%;
  background: #f6c744;
  box-shadow: inset 0 0 0 2px #dba521;
  color: var(--ink);
  font-size: 11px;
  font-weight: 700;
}

#coins { display: flex; gap: 6px; align-items: center; min-width: 6em; font-weight: 700; }

/* The map gets the room that's left, so this can't grow with its words. */
#hint { height: 1.5em; text-align: center; color: #5d5348; }
#hint.refused { color: #a82f1e; font-weight: 700; }

@media (max-width: 1200px) {
  #hint { height: 3em; }
}

@media (max-width: 520px) {
  .tools button { gap: 4px; padding-inline: 9px; }
  .tools :global(svg) { display: none; }
  #hint { height: auto; min-height: 3em; }
}
