.hillside { display: flex; height: 104px; }
.step { display: flex; flex: 1; flex-direction: column; justify-content: end; align-items: center; gap: 0; min-width: 0; height: 100%; padding: 0; border-radius: 3px; }
.step:hover, .chosen { background: #22304a1c; }
.ground { width: 100%; background: linear-gradient(to top, #d3dcab, #b3d192 14px, #80b877 32px, #e3cd74 48px); }

.tube {
  display: flex;
  align-items: end;
  width: 72%;
  height: 46%;
  overflow: hidden;
  border: 1.5px solid #22304a50;
  border-radius: 4px 4px 0 0;
  background: white;
}

.tube span { width: 100%; background: var(--bike); }
.drained { border-color: var(--walker); background: #e0244a20; }
.choked { border-color: var(--overflow); }
.choked span { background: var(--overflow); }
.census { margin-top: 4px; font-variant-numeric: tabular-nums; }
.census b { display: inline-block; min-width: 2ch; text-align: end; }
