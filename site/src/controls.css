p { margin: 0 }

.tally { display: grid; grid-template-columns: 1fr auto; align-items: baseline; gap: 0.3rem }
.tally strong { font: 1.6rem var(--font-heading); color: var(--amber) }
.tally progress { grid-column: 1 / -1; width: 100% }

.advice { display: grid; align-content: start; min-height: 4.5em; padding-left: 0.75rem; border-left: 3px solid var(--glow) }
.advice strong { color: var(--glow) }

.sliders { display: grid; grid-template-columns: auto 1fr 4.6em; align-items: center; gap: 0.6rem }
.sliders input { min-width: 0; width: 100% }
.reading { text-align: right; font-variant-numeric: tabular-nums; white-space: nowrap }

.buttons { display: grid; grid-template-columns: 1fr 1fr; gap: 0.5rem }
.buttons .primary { grid-column: 1 / -1 }

/* Every answer fits in the same room, so no button moves when one comes or goes. */
.hint, .answer { display: flex; align-items: center; gap: 0.6rem }
.hint button { flex: none }
.answer { flex: 1; justify-content: space-between; min-height: 2.75rem; font-size: 0.875rem; line-height: 1.25 }
.answer button { padding-inline: 0.5rem; font-size: inherit }

/* On a phone, the buttons share one row. app.css has the panel's order there. */
@media (max-width: 50rem) {
  .buttons { grid-template-columns: 1fr auto auto }
  .buttons .primary { grid-column: auto }
}

/* On a narrow one, there's only room for the buttons' words. */
@media (max-width: 24rem) {
  .buttons :global(svg), .hint :global(svg) { display: none }
}
