.name {
  fill: var(--ink);
  stroke: var(--paper);
  stroke-width: 4;
  stroke-linejoin: round;
  paint-order: stroke;
  font-size: 13px;
  font-weight: 700;
  text-anchor: middle;
}

.missed { fill: #b83a28; }

#trouble circle { fill: #d23f3130; stroke: #d23f31; stroke-width: 3; stroke-dasharray: 7 5; }

@media (max-width: 520px), (max-height: 520px) {
  .name { font-size: 23px; stroke-width: 7; }
}
