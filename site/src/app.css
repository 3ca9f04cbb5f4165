main {
  display: grid;
  grid-template-columns: minmax(0, 1fr) clamp(360px, 29vw, 480px);
  height: 100dvh;
  color: var(--ink);
}

.valley {
  display: grid;
  grid-template: auto minmax(228px, 1fr) auto auto / minmax(0, 1fr);
  gap: 8px;
  padding: 14px 20px 12px;
  background: linear-gradient(#c5e4ee, #e8f1e4 35%, #f8ecd0);
}

/* A visit has the tones of an old photograph, and its banner takes no room from the map. */
main.visiting { grid-template-rows: auto minmax(0, 1fr); }
.visiting .valley { grid-area: 1 / 1 / 3; background: linear-gradient(#dfc295, #efdfbd 35%, #e6cfa3); }
.visiting aside { background: #f7ebd2; }

header { display: flex; flex-wrap: wrap; gap: 6px; align-items: center; }
header hgroup { margin-right: auto; }
header .alert { flex-basis: 100%; }
hgroup p { color: #5d5348; font-size: 14px; line-height: 1.4; }
h1 { font-size: clamp(1.5rem, 2.3vw, 2.1rem); letter-spacing: -0.01em; }
h1 i { color: var(--primary-text); font-weight: 400; }
h2 { font-size: 1.6rem; }

h2 small {
  display: block;
  color: var(--primary-text);
  font: 700 11.5px var(--font-sans);
  letter-spacing: 0.08em;
  text-transform: uppercase;
}

.stage { display: grid; place-items: center; container-type: size; }

aside {
  display: flex;
  flex-direction: column;
  gap: 12px;
  padding: 16px 20px;
  overflow-y: auto;
  border-left: 1px solid var(--line);
  background: var(--paper);
}

/* A narrow or low window scrolls, with the panel under the map. */
@media (max-width: 860px), (max-height: 520px) {
  main { display: block; height: auto; }
  .valley { grid-template-rows: none; padding-inline: 8px; }
  /* A finger on the map builds, so the map has to leave room to scroll by. */
  .stage { width: 100%; max-height: 80svh; aspect-ratio: 1080 / 716; }
  /* It spreads into the margins before a scroll bar can make it too small. */
  .stage { min-width: min(344px, 100% + 16px); justify-self: center; }
  aside { border-left: none; }
}
