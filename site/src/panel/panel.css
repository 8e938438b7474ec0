aside { display: grid; grid-template-columns: minmax(0, 1fr); gap: 0.7rem; }
h1 { font-size: 1.85rem; font-style: italic; font-weight: normal; line-height: 1.1; }

@media (max-width: 60rem) {
  aside { padding: 0 0.4rem 1rem; }
}
