/* It fills the panel even while it's working, so that nothing jumps when the figures come. */
.report { display: flex; flex-direction: column; gap: 10px; min-height: 100cqh; font-size: 13px; outline: none; container-type: inline-size; }

/* The heading stays in sight, and so does the news that the plan has changed. */
header {
  position: sticky;
  top: calc(-1 * var(--panel-padding));
  z-index: 2;
  display: grid;
  grid-template-columns: 1fr auto;
  align-items: center;
  padding: 2px 0;
  border-bottom: 1px solid #22304a50;
  background: var(--paper);
}

/* That news pushes the figures down. A browser that held them still would let it cover them. */
.report > :global(*) { overflow-anchor: none; }

h2 { margin: 0; }
header [role="status"] { grid-column: 1 / -1; }
.changed { display: flex; align-items: center; justify-content: space-between; gap: 8px; margin-bottom: 4px; padding: 3px 3px 3px 8px; border-radius: 8px; line-height: 1.2; background: #ffe2a8; }
.changed button { flex: none; }
.outcome { display: grid; gap: 6px; }
.against-pin { padding-left: 8px; border-left: 3px solid var(--outline); }
.against-pin b { white-space: nowrap; }
.working { display: flex; align-items: center; gap: 8px; }

.headline { display: flex; align-items: center; gap: 12px; padding: 8px 12px; border-radius: 10px; background: #efe8d8; }
.headline b { font-size: 26px; }
.on-target { background: #cdeae4; }

.let-down { display: grid; gap: 2px 24px; margin: 0; }
.let-down div { display: flex; justify-content: space-between; gap: 8px; }
dt { font-weight: 400; color: inherit; }
dd { margin: 0; font-weight: 700; font-variant-numeric: tabular-nums; }

@container (min-width: 620px) {
  .let-down { grid-template-columns: 1fr 1fr; }
}
