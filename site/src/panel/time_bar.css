.time-bar { display: flex; flex-wrap: wrap; align-items: center; justify-content: space-between; gap: 0.5rem; }
.clock { margin: 0; white-space: nowrap; color: var(--muted-foreground); }
strong { font-size: 1.5rem; font-variant-numeric: tabular-nums; color: var(--foreground); }
