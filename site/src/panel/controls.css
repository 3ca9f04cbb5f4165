.controls { display: flex; gap: 12px; align-items: center; }
.controls button { flex: none; width: 6.2em; }
.controls input { flex: 1; min-width: 0; }
#clock { font-variant-numeric: tabular-nums; }

.load { display: flex; gap: 4px; align-items: center; }
#load { flex: none; width: 68px; font-size: 13px; line-height: 1.2; }
#load strong { display: block; font-family: var(--font-heading); font-size: 20px; white-space: nowrap; }

ul { display: flex; flex: 1; justify-content: space-between; margin: 0; padding: 0; list-style: none; }
li { display: grid; gap: 2px; justify-items: center; margin: 0; color: #74695c; font-size: 11.5px; white-space: nowrap; }
li.open { color: var(--ink); }

/* These match the signs on the map. */
b { position: relative; display: grid; place-items: center; width: 32px; height: 32px; isolation: isolate; }
b::before { content: ""; position: absolute; inset: 0; z-index: -1; transition: filter 0.2s; }
.round b::before { border: 3px solid #d23f31; border-radius: 50%; background: white; }
.diamond b::before { inset: 3px; border: 1px solid var(--ink); border-radius: 2px; background: #ffd24d; rotate: 45deg; }
li:not(.open) b::before { filter: grayscale(0.75) opacity(0.4); }

.open b::after {
  content: "✓" / "";
  position: absolute;
  inset: -4px -8px auto auto;
  width: 15px;
  border-radius: 50%;
  background: #3d7f37;
  color: white;
  font-size: 10px;
  line-height: 15px;
  text-align: center;
}
