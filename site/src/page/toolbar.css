.toolbar {
  position: absolute;
  inset: auto 8px 10px;
  display: grid;
  justify-items: center;
  gap: 5px;
  pointer-events: none;
  container-type: inline-size;
}

.hint, .longest-hint { grid-area: 1 / 1; align-self: end; margin: 0; padding: 2px 12px; }
.hint { border-radius: 12px; text-align: center; color: white; background: #22304ad0; }
.longest-hint { visibility: hidden; }
.longest-hint u { white-space: nowrap; }

.tools {
  display: flex;
  gap: 3px;
  padding: 4px;
  border-radius: 12px;
  background: var(--paper);
  box-shadow: 0 2px 10px #0005;
  pointer-events: auto;
}

.link { color: inherit; text-decoration: underline; pointer-events: auto; }

.tools button { position: relative; border: 0; box-shadow: none; background: none; white-space: nowrap; color: var(--ink, var(--outline)); }
.tools button:hover { background: #22304a18; }
.tools button[aria-pressed="true"] { color: white; background: var(--ink, var(--outline)); }

/* A van that has no round asks for one. */
.idle::after {
  content: "";
  position: absolute;
  inset: 2px 2px auto auto;
  width: 8px;
  height: 8px;
  border-radius: 50%;
  background: var(--walker);
}

@container (max-width: 700px) {
  span { display: none; }
  .hint, .longest-hint { font-size: 12px; }
}
