.habit {
  position: absolute;
  inset: calc(38.6 * var(--stitch)) 0 auto;
  font: italic calc(3.4 * var(--stitch)) / 1.05 var(--font-sans);
  color: var(--ink);
  text-align: center;
  text-wrap: balance;
}

.age {
  position: absolute;
  top: calc(29 * var(--stitch));
  left: calc(27.8 * var(--stitch));
  font: italic calc(2.9 * var(--stitch)) / 1.2 var(--font-sans);
  color: #6a5238;
  white-space: nowrap;
}

.seat { will-change: transform; transition: left 0.4s, top 0.4s; }
.seat.carried { z-index: 2; transition: none; }

button {
  position: absolute;
  inset: 0;
  width: 100%;
  border-radius: calc(5 * var(--stitch));
  background: none;
  outline: calc(0.4 * var(--stitch)) dashed transparent;
  outline-offset: 0;
  cursor: grab;
}

/* A finger on a child who can be moved drags them, and doesn't scroll. */
.seat:not(.absent) button:enabled { touch-action: none; }

@media (hover: hover) {
  button:enabled:hover { outline-color: rgb(100 57 31 / 0.3); }
}

button:disabled { opacity: 1; cursor: default; }
button:focus-visible { outline: 2px solid #2f62a3; }
button[aria-pressed="true"], .target button { outline-color: #87222f; background: rgb(255 253 245 / 0.4); }
.carried button { outline: none; background: none; cursor: grabbing; rotate: -4deg; filter: drop-shadow(0 0.4rem 0.25rem rgb(40 20 0 / 0.4)); }
.absent button:enabled { cursor: not-allowed; }

/* A hint's ring leaves the outline free, to show who is held or has the focus. */
.hinted:not(.carried) button { box-shadow: inset 0 0 0 calc(0.6 * var(--stitch)) #24777a; }

.mark {
  position: absolute;
  top: 0;
  left: 50%;
  translate: -50% -70%;
  padding: 0 0.5em;
  border-radius: 0.6em;
  font: italic max(0.7rem, 3.4 * var(--stitch)) / 1.25 var(--font-sans);
  color: #fffdf5;
  white-space: nowrap;
  background: #24777a;
}

/* On a phone, the list of turns has the ages, and a hint's marks keep clear of other words. */
@media (max-width: 32rem), (max-height: 32rem) {
  .age { display: none; }
  .habit { font-size: calc(4.5 * var(--stitch)); line-height: 0.92; }

  /* Large text would run a mark off the screen, whose edge is this far from seat 2's or 5's. */
  .mark { --room: calc(19 * var(--stitch) + 0.4rem); left: 85%; translate: min(-50%, var(--room) - 100%) -25%; }
  .on-left .mark { left: 15%; translate: max(-50%, -1 * var(--room)) -25%; }
}
