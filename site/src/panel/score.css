.hours { display: flex; height: 56px; border-bottom: 1px solid #22304a50; }
.hours div { position: relative; }
.hours span { position: absolute; inset: auto 1px 0; border-radius: 2px 2px 0 0; }
.hours .with { inset-inline: 3px; }
.with { background: var(--walker); }
.without { background: #d9cdbb; }
.key i { display: inline-block; width: 9px; height: 9px; margin-right: 4px; border-radius: 2px; }
.key b { margin-right: 10px; }
.key, .causes { font-size: 13px; font-variant-numeric: tabular-nums; }
