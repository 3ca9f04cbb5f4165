section { display: grid; gap: 6px; padding: 12px 14px; border-radius: 12px; background: #fdebd9; }
section.works { background: #e5f2d9; }
.score { display: flex; align-items: center; justify-content: space-between; }
h3 { font-size: 1.15rem; }
p { font-size: 14px; line-height: 1.4; }
button { margin-top: 2px; }

/* On a phone, the next thing to do belongs just under the map. */
@media (max-width: 860px) {
  section { order: -1; }
}
