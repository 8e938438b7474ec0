svg { position: absolute; inset: 0; width: 100%; height: 100%; overflow: visible; pointer-events: none; }
path { fill: none; stroke-linecap: round; }

/* The linen under a child never saw the light, and their smile and name have left a little dye. */
.unfaded { stroke: rgb(252 247 232 / 0.5); stroke-width: 1.5; }
.holes { stroke: #77603d; stroke-width: 0.36; }
.stain { stroke: rgb(100 57 31 / 0.5); stroke-width: 0.9; }
