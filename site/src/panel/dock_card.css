.dock-card { padding: 6px 12px 10px; border-radius: 10px; font-size: 13px; background: white; box-shadow: 0 1px 4px #0003; }
header { display: flex; align-items: center; gap: 8px; }
h2 { margin: 0; }
header button { margin-inline: auto -6px; }
.forecast { display: flex; gap: 4px; margin: 4px 0; }
.level { flex: 1; display: grid; grid-template-rows: 16px 40px auto; font-size: 11px; text-align: center; }
.change { font-weight: 700; }
.gauge { position: relative; overflow: hidden; border-radius: 4px; background: #f1eee6; }
.gauge div { position: absolute; inset: auto 0 0; background: #7ccbc7; }
.gauge b { position: relative; font-size: 13px; line-height: 40px; }
.short .gauge { background: #f9c9d2; }
.short .change { color: var(--walker); }
.over .gauge div { background: #ffbd78; }
.over .change { color: #b85c00; }

/* A finger's larger button would make the card too tall for the panel of a small phone. */
@media (pointer: coarse) {
  header button { margin-block: -5px; }
}
