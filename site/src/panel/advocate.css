.advocate { display: flex; align-items: center; gap: 12px; padding: 8px 12px; border-radius: 10px; color: white; background: var(--outline); }
.delighted { background: #00736f; }
.share { display: grid; flex: none; width: 64px; font-size: 12px; line-height: 1.2; text-align: center; }
.share b { font-size: 26px; font-variant-numeric: tabular-nums; }
.share small { font-size: 11px; color: #ffffffb8; }
.advice { font: italic 15px/1.25 var(--font-heading); }
