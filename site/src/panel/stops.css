ol { margin: 0; padding: 0; list-style: none; }
li { display: flex; gap: 10px; align-items: center; margin: 0; padding: 3px 0; }
li:not(:last-child) { border-bottom: 1px solid var(--line); }
svg { flex: none; width: 36px; overflow: visible; }
div { display: flex; flex: 1; flex-wrap: wrap; column-gap: 10px; align-items: baseline; line-height: 1.25; }

.riders { display: flex; gap: 8px; font-size: 13px; color: #5d5348; }

.rider::before {
  content: "";
  display: inline-block;
  width: 9px;
  height: 9px;
  margin-right: 3px;
  border-radius: 50%;
  background: var(--shirt);
}

.time { font-size: 14px; font-variant-numeric: tabular-nums; }
button { color: var(--primary-text); }
button[aria-pressed="true"] { background: var(--ink); color: var(--paper); }
