ol { display: grid; grid-template-columns: repeat(6, 1fr); gap: 0.35rem; margin: 0; padding: 0; list-style: none; }
li { margin: 0; }
.question { display: contents; }

.day {
  display: grid;
  grid-template-rows: auto 1fr;
  gap: 0;
  place-items: center;
  width: 100%;
  height: 3.4rem;
  padding: 0.2rem 0;
  border-radius: 3px;
  line-height: 1;
  color: var(--ink);
  background: var(--linen);
}

small { font-size: 0.8rem; color: inherit; }
button.day { color: var(--chalk); background: none; border: 1px dotted var(--faded); }
button.day:hover { background: rgb(241 232 211 / 0.12); }
.today .day { box-shadow: 0 0 0 1px var(--wall), 0 0 0 3px var(--brass); }
.day:focus-visible { outline-color: var(--chalk); }
.patch { width: 2rem; height: auto; }

/* A finger gets no tooltips, so each day's is written out. */
.fare { display: none; line-height: 1.15; text-align: center; }
.fare b { display: block; }

@media (max-width: 60rem), (hover: none) {
  ol { grid-template-columns: repeat(3, 1fr); }
  .day { height: 100%; min-height: 5.3rem; }
  .fare { display: block; }
}
