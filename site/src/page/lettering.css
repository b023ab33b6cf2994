svg { position: absolute; inset: 0; width: 100%; height: 100%; pointer-events: none; user-select: none; }
text { text-anchor: middle; text-rendering: geometricPrecision; }
.count { font-size: 1.9px; font-weight: 700; fill: var(--outline); }
.stuck { fill: white; }

.district {
  font: italic 700 2.5px var(--font-heading);
  fill: var(--paper);
  stroke: #22304ab0;
  stroke-width: 0.45px;
  stroke-linejoin: round;
  paint-order: stroke;
}

.stop circle { stroke: white; stroke-width: 0.3px; }
.stop text { font-size: 1.9px; font-weight: 700; fill: white; }
.delivery { font-size: 3.2px; font-weight: 800; stroke: white; stroke-width: 0.7px; stroke-linejoin: round; paint-order: stroke; }
