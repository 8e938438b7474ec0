.thread { fill: none; stroke-width: 0.8; stroke-linecap: round; }
.thread.earlier { opacity: 0.55; transition: opacity 0.4s; }
.shadow { stroke: rgb(62 40 14 / 0.3); translate: 0.15px 0.35px; }
.twist { stroke: rgb(255 255 255 / 0.4); stroke-width: 0.28; stroke-dasharray: 0.45 0.85; }

circle { fill: #fbf5e4; stroke: #64391f; stroke-width: 0.45; transition: fill 0.2s, scale 0.2s; }
text { fill: var(--ink); font: bold 4px "Times New Roman", "Liberation Serif", serif; text-anchor: middle; }
.current circle { fill: #87222f; scale: 1.4; }
.current text { fill: #fffdf5; }
