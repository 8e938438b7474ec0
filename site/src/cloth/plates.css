.patch { display: block; flex: none; width: calc(12 * var(--stitch)); overflow: visible; }

.dish { pointer-events: none; will-change: transform; }
.arranging .dish { transition: left 0.4s, top 0.4s; }

.filling {
  position: absolute;
  top: 100%;
  left: 50%;
  translate: -50% 0;
  padding: 0 0.2em;
  border-radius: 0.4em;
  font: italic calc(2.8 * var(--stitch)) / 1.1 var(--font-sans);
  white-space: nowrap;
  background: rgb(231 220 194 / 0.85);
}

.price {
  display: flex;
  gap: var(--stitch);
  align-items: center;
  justify-content: end;
  font: italic calc(3.4 * var(--stitch)) / 1.1 var(--font-sans);
  text-align: right;
}

.price b { display: block; color: #87222f; }
.price.sandwich { justify-content: start; text-align: left; }
.price.sandwich span { width: min-content; min-width: 3.6em; }

@media (max-width: 32rem), (max-height: 32rem) {
  .filling { top: 88%; font-size: calc(4.5 * var(--stitch)); line-height: 0.92; }
  .price { font-size: calc(4 * var(--stitch)); line-height: 1; }

  /* These two are level with their seats' numbers. */
  [data-place="2"] .filling { translate: -68% 0; }
  [data-place="5"] .filling { translate: -32% 0; }
}
