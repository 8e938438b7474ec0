.stitches { fill: none; stroke-width: 0.43; stroke-linecap: round; }

/* Crosses this small would wash out. */
@media (max-width: 32rem), (max-height: 32rem) {
  .stitches { stroke-width: 0.6; }
}

.shadow { stroke: rgb(62 40 14 / 0.34); stroke-width: 0.46; translate: 0.07px 0.13px; }
.shade { stroke: rgb(40 20 0 / 0.15); }
.sheen { stroke: rgb(255 255 255 / 0.26); stroke-width: 0.13; translate: -0.06px -0.06px; }

.needle { fill: none; stroke-width: 0.5; stroke-linecap: round; }
.steel { fill: #dfe3e6; stroke: #596168; stroke-width: 0.18; }
