path { fill: none; stroke-linecap: round; stroke-linejoin: round }
.figure { stroke: var(--bone); stroke-width: 3; opacity: 0.55 }
.ribbon { stroke: #ffb98a; opacity: 0.2 }
.order { font: bold 15px var(--font-sans); fill: #22170f; text-anchor: middle; dominant-baseline: central }
.dancer { animation: appear 0.9s }

@keyframes appear { from { opacity: 0 } }

h3 { margin: 0 0 0.5rem; font: italic 1.4rem var(--font-heading); color: var(--amber) }
.awards, .score { margin: 0; padding: 0; list-style: none }
.awards li { display: grid; grid-template-columns: 2rem 1fr; margin: 0.3rem 0 0; color: var(--muted-foreground) }
.awards span { grid-row: span 2; font-size: 1.4rem }
.earned span { color: var(--amber) }
.earned strong { color: var(--bone) }

.score { display: grid; grid-template-columns: repeat(auto-fill, minmax(2rem, 1fr)); gap: 3px }
.score li { margin: 0; border-radius: 6px; background: #ffffff12; stroke: var(--glow); stroke-width: 2; opacity: 0.3 }
.score .danced { opacity: 1 }
.score svg { display: block }

.moves { columns: 2; gap: 0; margin: 0.5rem 0 0; padding: 0; font-size: 0.8rem }
.moves li { margin: 0 0 0 1.8em; white-space: nowrap }

.encore { display: grid; grid-template-columns: 1fr 1fr; gap: 0.5rem }
