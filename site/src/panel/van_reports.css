section { display: grid; gap: 6px; }
.van-report { min-height: 2lh; padding-left: 8px; border-left: 3px solid var(--ink); font-size: 12px; }
b { color: var(--ink); }
