.map { position: relative; overflow: hidden; background: #b3d192; }
canvas { position: absolute; inset: 0; width: 100%; height: 100%; touch-action: none; }
canvas:focus-visible { outline: 3px solid var(--outline); outline-offset: -3px; }
.alert { position: absolute; inset: 40% 20% auto; }
.over-dock { cursor: pointer; }
.zoom { position: absolute; top: 0; right: 0; width: 0; height: 52px; }
