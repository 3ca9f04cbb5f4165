.stars { color: #c98500; font-size: 1.3em; line-height: 1; white-space: nowrap; }
#star-count { color: #8a5c00; font-weight: 700; }

.album { width: 1120px; max-width: calc(100vw - 24px); background: #f8ecd0; }
h2 { font-size: 1.7rem; }

/* The way out stays in view, and what's scrolled to stays clear of it. */
.back { position: sticky; top: 0; z-index: 2; float: right; margin-left: 12px; box-shadow: 0 2px 6px #4a3a1c60; }
.album { scroll-padding-block: 64px 12px; }

/* So does the heading, if that leaves room for a whole picture. Its shadow fills the margins. */
@media (min-height: 800px), (min-width: 700px) and (min-height: 660px) {
  .heading { position: sticky; top: 0; z-index: 1; background: #f8ecd0; box-shadow: 0 -16px 0 24px #f8ecd0; }
  .back { box-shadow: none; }
  .album { scroll-padding-top: 150px; }
}

.photos { display: grid; grid-template-columns: repeat(auto-fit, minmax(235px, 1fr)); gap: 20px; align-items: start; margin-top: 20px; }
figure { display: grid; gap: 6px; margin: 0; padding: 8px; background: white; box-shadow: 0 2px 6px #4a3a1c30; rotate: -1deg; }
figure:nth-child(even) { rotate: 1.2deg; }
figcaption { display: grid; margin: 0 4px; color: var(--ink); font-size: 14px; }
.too-dear { margin: 0 4px; font-size: 14px; }

.blank {
  display: grid;
  place-items: center;
  aspect-ratio: 440 / 180;
  border-radius: 12px;
  background: #f3eee2;
  color: #74695c;
  font: italic 1.2rem var(--font-heading);
}
