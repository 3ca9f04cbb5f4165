/* It stays in view as a phone scrolls. */
section {
  position: sticky;
  top: 0;
  z-index: 1;
  display: flex;
  gap: 8px;
  align-items: center;
  justify-content: space-between;
  padding: 8px 20px;
  background: #5b3d24;
  color: var(--paper);
}

p { font: 700 1.15rem var(--font-heading); }
button { flex: none; background: var(--paper); color: var(--ink); }

@media (max-width: 520px) {
  section { padding-inline: 8px; }
}
