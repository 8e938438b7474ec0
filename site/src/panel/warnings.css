.floating-warning {
  position: fixed;
  inset: auto 1rem 1rem;
  z-index: 3;
  display: flex;
  gap: 1rem;
  align-items: center;
  width: fit-content;
  margin-inline: auto;
  padding: 0.6rem 1rem;
  border-radius: var(--radius);
  line-height: 1.2;
  color: var(--ink);
  background: #fffdf5;
  box-shadow: 0 0.2rem 1rem rgb(0 0 0 / 0.55);
}

button { flex: none; color: #87222f; }
