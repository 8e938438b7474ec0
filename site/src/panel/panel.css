aside, .table { display: grid; grid-template-columns: minmax(0, 1fr); gap: 0.7rem; }
h1 { font-size: 1.85rem; font-style: italic; font-weight: normal; line-height: 1.1; }
header p { color: var(--faded); }
footer { display: flex; justify-content: space-between; align-items: center; }

/* The names shrink to fit a phone, and Picnics goes below if its typeface is too wide even so. */
.choices { container-type: inline-size; display: flex; flex-wrap: wrap; }
.tables { flex: 5 1 auto; gap: 0; }
.tables :global([role="tab"]), .picnics { flex: auto; display: grid; gap: 0; height: auto; padding: 0.2rem 0.15rem 0.35rem; font-size: min(0.95rem, 4cqw); line-height: 1.15; }
.picnics { align-content: center; border-radius: 0; text-align: center; color: var(--brass); background: none; }
.picnics:hover span { text-decoration: underline; }
.picnics[aria-current] { box-shadow: inset 0 -2px var(--chalk); }
.choices small { font-size: 0.85em; font-style: italic; font-weight: normal; color: var(--faded); }

/* In one column, the title and the tables go above the cloth, which leaves the bell just below it. */
@media (max-width: 60rem) {
  aside { display: contents; }
  header, .choices { order: -1; text-align: center; }
  .table, footer { padding: 0 0.4rem; }
}

/* On a phone's side, the title goes last, so that today's lunch is in view beside the cloth. */
@media (max-height: 32rem) and (min-width: 35rem) {
  aside { display: grid; gap: 0.4rem; }
  header { order: 1; }
}
