.page {
  display: grid;
  grid-template: auto 1fr / minmax(0, 1fr);
  min-height: 100dvh;
  overflow: clip;
  background: radial-gradient(ellipse at 38% 45%, #33281f, #16120f 70%);
}

header { display: flex; align-items: center; gap: 0.25rem; padding: 0.75rem 1.5rem; z-index: 1 }
h1 { margin: 0 auto 0 0; font: 1.6rem var(--font-heading); color: var(--bone) }
h1 em { color: var(--amber) }
h2 { font: 1.7rem / 1.15 var(--font-heading); color: var(--bone) }
p { margin: 0 }

main {
  display: grid;
  grid-template-columns: minmax(0, 1fr) 19rem;
  align-items: center;
  gap: 1.75rem;
  padding: 0 1.5rem 1.25rem;
}

/* The slab is as large as it can be while all of it shows. */
.plinth { justify-self: center; width: min(100%, (100dvh - 6rem) * 1100 / 780) }
aside { display: grid; grid-template-columns: minmax(0, 1fr); gap: 1.1rem; z-index: 1 }

/* These share the last row, so that neither pushes anything off a phone's first screen. */
.this-slab { display: flex; flex-wrap: wrap-reverse; gap: 0.5rem }
.this-slab > :global(button) { flex: auto }

@media (max-height: 40rem) { main { align-items: start } }

@media (max-width: 50rem) {
  header { gap: 0; padding: 0.5rem 0.25rem 0.5rem 0.75rem }
  h1 { font-size: 1.2rem }
  main { grid-template-columns: minmax(0, 1fr); align-content: start; gap: 1rem; padding: 0 0.25rem 1rem }
  aside { padding: 0 0.75rem }
}

/* A slab that's stood on end leaves room for the header (60px), a gap (16px) and the buttons (44px).
   It goes by svh, so that it keeps its size when scrolling hides the browser's bars. */
@media (max-width: 34rem) and (orientation: portrait) and (any-pointer: coarse) {
  .plinth { width: min(100%, (100svh - 7.5rem) * 780 / 1100) }
}
