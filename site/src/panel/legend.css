section { margin-top: auto; font-size: 12px; }
details { margin-top: 6px; }
.bike { color: #00736f; }
.walker { color: var(--walker); }
.overflow { color: #b85c00; }
