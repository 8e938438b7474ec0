aside, .table { display: grid; grid-template-columns: minmax(0, 1fr); gap: 0.7rem; }
h1 { font-size: 1.85rem; font-style: italic; font-weight: normal; line-height: 1.1; }
header p { color: var(--faded); }
footer { display: flex; justify-content: space-between; align-items: center; }

.tables { gap: 0; }
.tables :global([role="tab"]) { flex: auto; display: grid; gap: 0; height: auto; padding: 0.2rem 0.15rem 0.35rem; font-size: 0.95rem; line-height: 1.15; }
.tables small { font-size: 0.8rem; font-style: italic; font-weight: normal; color: var(--faded); }

@media (max-width: 60rem) {
  aside { padding: 0 0.4rem 1rem; }
}
