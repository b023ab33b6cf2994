.map { position: relative; overflow: hidden; background: #b3d192; }
canvas { position: absolute; inset: 0; width: 100%; height: 100%; touch-action: none; }
.alert { position: absolute; inset: 40% 20% auto; }
