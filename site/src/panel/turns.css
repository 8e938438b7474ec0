header, li { display: flex; gap: 0.35rem; align-items: center; }
header { font-size: 0.9rem; color: var(--faded); }
header span { width: 2.25rem; text-align: center; }
h2 { flex: 1; font: inherit; letter-spacing: 0; }

ol { margin: 0; padding: 0; }
li { margin: 0; padding: 0.15rem 0; border-top: 1px dashed rgb(241 232 211 / 0.16); line-height: 1.1; }
.ordinal { width: 1rem; font-weight: bold; color: var(--brass); }
.who { flex: 1; font-size: 0.95rem; }
.absent .who { color: var(--faded); }
.absent b { font-weight: normal; text-decoration: line-through; }

.turn {
  display: grid;
  flex: none;
  place-items: center;
  width: 2.25rem;
  height: 2.25rem;
  border-radius: 3px;
  background: rgb(241 232 211 / 0.07);
}

button.turn { background: var(--linen); opacity: 1; }
.turn.brought { border-radius: 0.75rem; background: #cfdbe2; }
button.idle { opacity: 0.55; }
.turn.current { outline: 2px solid var(--brass); outline-offset: 1px; }
.patch { width: 1.8rem; height: auto; }

/* A finger gets no tooltips, and a phone's cloth has small labels. */
.who small { display: none; font-size: 0.85rem; color: var(--faded); }

@media (max-width: 60rem), (hover: none) {
  .who small { display: block; }
}
