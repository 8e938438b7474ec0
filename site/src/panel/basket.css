.basket { width: min(52rem, 96vw); max-width: none; max-height: 94dvh; text-align: start; padding: 0.8rem 0.5rem 0.5rem; overflow: hidden; }
.basket[open] { display: flex; flex-direction: column; gap: 0.5rem; }
header { display: flex; flex-wrap: nowrap; gap: 0.5rem; align-items: center; justify-content: space-between; margin: 0; padding: 0 0.3rem; }
h2 { font-size: 1.6rem; font-style: italic; font-weight: normal; }
header p { color: var(--faded); }

.all {
  display: grid;
  grid-template-columns: repeat(10, minmax(0, 1fr));
  gap: 0.35rem;
  margin: 0;
  padding: 0.3rem;
  overflow-y: auto;
  overscroll-behavior: contain;
  scroll-padding: 0.3rem;
}

.all button {
  display: grid;
  gap: 0;
  place-content: center;
  height: 3rem;
  padding: 0;
  border-radius: 3px;
  line-height: 1.15;
  text-align: center;
  color: var(--ink);
  background: var(--linen);
}

b { font-size: 1.1rem; }
small { font-size: 0.8rem; font-style: italic; color: inherit; }
.all .begun { background: var(--brass); }
.all .emptied { color: var(--chalk); background: none; border: 1px dotted var(--faded); }
.all [aria-current] { box-shadow: 0 0 0 1px var(--wall), 0 0 0 3px var(--brass); }
.all button:focus-visible { outline-color: var(--chalk); }

@media (hover: hover) {
  .all button:hover b { text-decoration: underline; }
}

@media (max-width: 46rem) {
  .all { grid-template-columns: repeat(5, minmax(0, 1fr)); }
  small { font-size: min(0.8rem, 3.3vw); }
}
