.manners { width: min(44rem, 94vw); max-width: none; line-height: 1.35; }
header { display: flex; align-items: center; justify-content: space-between; }
h2 { font-size: 1.6rem; font-style: italic; font-weight: normal; }
b { color: var(--brass); }
ol, ul { display: grid; gap: 0.4rem; margin: 0.8rem 0 0; }
ul { padding: 0.8rem 0 0; border-top: 1px dashed var(--faded); }
li { margin: 0; }
ul li { display: flex; gap: 0.7rem; align-items: center; }
.emblem { flex: none; width: 2.5rem; height: 2.5rem; padding: 0.3rem; border-radius: 3px; background: #fffdf5; }
