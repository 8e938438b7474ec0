section { display: grid; gap: 0.6rem; }

/* These keep their height, so that the buttons stay put as the words change. */
.goal, .narration { line-height: 1.3; }
.goal { min-height: 3.9em; }
.goal b { color: var(--brass); }

.narration {
  display: grid;
  align-items: center;
  min-height: 4.8em;
  padding: 0.4em 0.8em;
  font-style: italic;
  color: var(--ink);
  background: var(--linen);
  outline: 1px dashed #87222f;
  outline-offset: -4px;
}

.buttons { display: flex; gap: 0.4rem; }
.buttons button { min-height: 2.6rem; padding-inline: 0.65rem; font-size: 1rem; }
.buttons .primary { flex: 1; font-weight: bold; }
