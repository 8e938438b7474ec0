svg { position: absolute; inset: 0; width: 100%; height: 100%; overflow: visible; pointer-events: none; }

.habit {
  position: absolute;
  inset: calc(38.6 * var(--stitch)) 0 auto;
  font: italic calc(3.4 * var(--stitch)) / 1.05 var(--font-sans);
  color: var(--ink);
  text-align: center;
  text-wrap: balance;
}
