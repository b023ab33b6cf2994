h3 { margin: 6px 0 -6px; font-size: 14px; }
.accounts { font-size: 13px; font-variant-numeric: tabular-nums; }
.accounts :global(table) { width: 100%; min-width: 0; font-size: inherit; }
.accounts :global(tr) { height: auto; }
.accounts :global(:is(th, td)) { height: auto; padding: 4px; background: none; }
.accounts :global(th) { font-size: 11px; line-height: 1.2; white-space: normal; vertical-align: bottom; }
.accounts :global(th span) { white-space: normal; }
.accounts :global(:is(th, td):first-child) { text-align: start; }
button { white-space: nowrap; }
.accounts :global(.entry) { background: #22304a0c; }
.accounts :global(tr:has([aria-current="true"])) { background: #cdeae4; }
.difference { display: inline-block; min-width: 5.6em; font-size: 12px; text-align: start; color: var(--muted-foreground); }
.better { font-weight: 700; color: #00736f; }
.worse { font-weight: 700; color: #c4153a; }
.badge { padding-block: 0; font-size: 12px; color: white; background: var(--outline); }
.gone { display: grid; gap: 6px; margin: 0; padding: 0 4px; list-style: none; }

/* The table extends a row's highlight beyond its ends with these, and the rows here have none. */
.accounts :global(td) { box-shadow: none; }

/* The table's own cards give each figure a line, which makes a dock taller than a phone's panel. */
@container (max-width: 619px) {
  .accounts :global(:is(table, tbody)) { display: block; }
  .accounts :global(thead) { position: absolute; width: 1px; height: 1px; overflow: hidden; clip-path: inset(50%); }
  .accounts :global(tbody tr) { display: grid; grid-template-columns: repeat(12, minmax(0, 1fr)); padding: 4px 0 8px; border-bottom: 1px solid #22304a30; }
  .accounts :global(td) { display: block; grid-column: span 4; padding: 2px 3px; border: 0; line-height: 1.25; text-align: start; white-space: normal; }
  .accounts :global(td:first-child) { grid-column: 1 / -1; padding-block: 4px; font-size: 14px; }
  .accounts :global(td + td::before) { content: attr(data-label) / ""; display: block; font-size: 11px; color: var(--muted-foreground); }
  .difference { min-width: 0; }
  .vans :global(td:nth-child(3)) { grid-column: span 8; }
  .vans :global(.entry) { grid-column: span 6; }
}
