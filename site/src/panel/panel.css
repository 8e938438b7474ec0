aside, .table { display: grid; grid-template-columns: minmax(0, 1fr); gap: 0.7rem; }
h1 { font-size: 1.85rem; font-style: italic; font-weight: normal; line-height: 1.1; }
header p { color: var(--faded); }
footer { display: flex; justify-content: space-between; align-items: center; }

.tables { gap: 0; }
.tables :global([role="tab"]) { flex: auto; display: grid; gap: 0; height: auto; padding: 0.2rem 0.15rem 0.35rem; font-size: 0.95rem; line-height: 1.15; }
.tables small { font-size: 0.8rem; font-style: italic; font-weight: normal; color: var(--faded); }

/* In one column, the title and the tables go above the cloth, which leaves the bell just below it. */
@media (max-width: 60rem) {
  aside { display: contents; }
  header, .tables { order: -1; text-align: center; }
  .table, footer { padding: 0 0.4rem; }
}

/* On a phone's side, the title goes last, so that today's lunch is in view beside the cloth. */
@media (max-height: 32rem) and (min-width: 35rem) {
  aside { display: grid; gap: 0.4rem; }
  header { order: 1; }
}
