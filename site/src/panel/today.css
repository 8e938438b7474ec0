section { display: grid; gap: 0.6rem; }

/* These keep their height, so that the buttons stay put as the words change. */
.goal, .narration { line-height: 1.3; }
.goal { min-height: 3.9em; }
.goal b { color: var(--brass); }

.narration {
  display: grid;
  align-items: center;
  min-height: 4.8em;
  padding: 0.4em 0.8em;
  font-style: italic;
  color: var(--ink);
  background: var(--linen);
  outline: 1px dashed #87222f;
  outline-offset: -4px;
}

/* On a phone a label may take two lines, which keeps the buttons in one row of the same height. */
.buttons { display: grid; grid-template-columns: minmax(7rem, 1fr) repeat(3, auto); gap: 0.4rem; }
.buttons button { min-height: 2.6rem; padding: 0 0.5rem; font-size: 1rem; line-height: 1.1; white-space: normal; }
.buttons .primary { font-weight: bold; }

/* A phone is only this few letters wide when its text is large. */
@media (max-width: 19.25rem) {
  .buttons { grid-template-columns: repeat(3, auto); }
  .buttons .primary { grid-column: 1 / -1; }
}
