@import "stet/look";

@palette { color: #e0b04a; gray: warm }

:root {
  --font-sans: "Iowan Old Style", "Palatino Linotype", Palatino, Georgia, "Liberation Serif", serif;
  --font-heading: var(--font-sans);
  --font-size: 1rem;
  --radius: 4px;
  --wall: #1f2d2b;
  --linen: #eadfc6;
  --ink: #45301f;
  --chalk: #f1e8d3;
  --faded: #b4bba9;
  --brass: #e0b04a;
}

dialog { color: var(--chalk); background: var(--wall); }

/* So the lunch is still in view once a picnic has been chosen. */
:root:has(.basket) { overflow: hidden; }

.room {
  display: grid;
  grid-template-columns: minmax(0, max(36rem, (100dvh - 2rem) * 196 / 174)) 24.5rem;
  gap: 1.5rem;
  place-content: center;
  align-items: start;
  min-height: 100dvh;
  padding: 1rem;
  color: var(--chalk);
  background: repeating-linear-gradient(90deg, transparent 0 34px, rgb(255 255 255 / 0.018) 34px 68px) var(--wall);
}

h1, h2, p { margin: 0; }

button:not(.plain, .primary, .link, [role="tab"]) {
  color: var(--chalk);
  background: rgb(241 232 211 / 0.08);
  border: 1px solid rgb(241 232 211 / 0.3);

  &:enabled:hover { background: rgb(241 232 211 / 0.18); }
}

/* The cloth is 196 stitches by 174, as in src/art/layout.stet. */
.cloth {
  --stitch: calc(100cqw / 196);
  container-type: inline-size;
  position: relative;
  aspect-ratio: 196 / 174;
  color: var(--ink);
  background: var(--linen);
  box-shadow: inset 0 0 3rem rgb(120 84 30 / 0.22), 0 0.4rem 1.6rem rgb(0 0 0 / 0.55);
  user-select: none;
}

.cloth.picnic { background: #deebc3; }

/* Each layer is painted separately, so that a moving sandwich doesn't repaint every stitch. */
.layer {
  position: absolute;
  inset: 0;
  width: 100%;
  height: 100%;
  pointer-events: none;
  will-change: transform;
}

/* On a large screen, the words grow with the cloth. */
@media (min-width: 85rem) {
  :root { font-size: max(100%, min(2.08dvh, 1.2vw)); }
}

@media (max-width: 60rem) {
  .room { grid-template-columns: minmax(0, 48rem); gap: 0.75rem; align-content: start; padding: 0.4rem; }
}

/* A phone on its side has the whole cloth on the left, where it stays while the panel scrolls. */
@media (max-height: 32rem) and (min-width: 35rem) {
  .room {
    grid-template-columns: minmax(0, calc((100svh - 0.8rem) * 196 / 174)) minmax(21.5rem, 1fr);
    gap: 0.6rem;
    align-content: start;
    padding: 0.4rem;
  }

  .cloth { position: sticky; top: 0.4rem; }
}

/* The food still travels, since that's how a lunch is read. Skip ahead passes over it. */
@media (prefers-reduced-motion: reduce) {
  .cloth * { transition: none !important; animation: none !important; }
}
