.page {
  display: grid;
  grid-template: auto 1fr / minmax(0, 1fr);
  min-height: 100dvh;
  overflow: clip;
  background: radial-gradient(ellipse at 38% 45%, #33281f, #16120f 70%);
}

header { display: flex; align-items: center; gap: 0.25rem; padding: 0.75rem 1.5rem; z-index: 1 }
h1 { margin: 0 auto 0 0; font: 1.6rem var(--font-heading); color: var(--bone) }
h1 em { color: var(--amber) }
h2 { font: 1.7rem / 1.15 var(--font-heading); color: var(--bone) }
p { margin: 0 }

main {
  display: grid;
  grid-template-columns: minmax(0, 1fr) 19rem;
  align-items: center;
  gap: 1.75rem;
  padding: 0 1.5rem 1.25rem;
}

/* The slab is as large as it can be while all of it shows. */
.plinth { justify-self: center; width: min(100%, (100dvh - 6rem) * 1100 / 780) }
aside { --panel-gap: 1.1rem; display: grid; grid-template-columns: minmax(0, 1fr); gap: var(--panel-gap); z-index: 1 }

/* These share the last row, so that neither pushes anything off a phone's first screen. */
.this-slab { display: flex; flex-wrap: wrap-reverse; gap: 0.5rem }
.this-slab > :global(button) { flex: auto }

@media (max-height: 40rem) { main { align-items: start } }

/* In a narrow window the panel goes beneath the slab. controls.css and help.css use this width too. */
@media (max-width: 50rem) {
  header { gap: 0; padding: 0.5rem 0.25rem 0.5rem 0.75rem }
  h1 { font-size: 1.2rem }
  main { grid-template-columns: minmax(0, 1fr); align-content: start; gap: 1rem; padding: 0 0.25rem 1rem }
  aside { padding: 0 0.75rem }

  /* This is the panel's whole order there, with what's needed while playing first. The advice can be
     off the screen, so it comes up while it warns. The rest keep the order of the markup. */
  aside > :global(.buttons) { order: 1 }
  aside > :global(.hint) { order: 2 }
  aside > :global(.advice.stuck) { order: 3 }
  aside > :global(.with-touch) { order: 4 }
  aside > :global(.tally) { order: 5 }
  aside > :global(.advice) { order: 6 }
  aside > :global(*) { order: 7 }

  /* These take up part of the panel's gap, so that a hint and a warning fit on the first screen. */
  aside { --narrower-gap: calc(0.4rem - var(--panel-gap)) }
  aside > :global(.hint) { margin-block: var(--narrower-gap) }
  aside > :global(.with-touch) { margin-bottom: var(--narrower-gap) }
}

/* A slab that's stood on end leaves room for the header (60px), a gap (16px) and the buttons (44px).
   It goes by svh, so that it keeps its size when scrolling hides the browser's bars. framing.stet
   decides when it's on end, and picks the size of the piles' numbers by the width that it gets here. */
@media (any-pointer: coarse) {
  .plinth.on-end { width: min(100%, (100svh - 7.5rem) * 780 / 1100) }
}
