.help { width: 760px; max-width: calc(100vw - 24px); background: var(--paper); }
header { display: flex; align-items: center; justify-content: space-between; }
h2 { font-size: 1.7rem; }
h3 { margin-bottom: 2px; color: var(--primary-text); }

.topics {
  display: grid;
  grid-template-columns: repeat(auto-fit, minmax(250px, 1fr));
  gap: 16px 28px;
  margin-block: 16px;
}
