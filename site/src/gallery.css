.gallery { width: min(58rem, 100vw - 1.5rem); max-width: none }
h2 { font: 1.6rem var(--font-heading) }

nav { display: grid; grid-template-columns: repeat(4, 1fr); gap: 1rem; margin: 1rem 0 }
nav a { display: grid; align-content: start; color: var(--bone); text-decoration: none }
.stars { color: var(--amber); letter-spacing: 0.15em }

.thumbnail { margin-bottom: 0.4rem; border-radius: 10px; background: radial-gradient(#8b7863, #5d4f43) }
.current .thumbnail, a:hover .thumbnail { outline: 2px solid var(--amber); outline-offset: 2px }
.mark { fill: var(--stain) }
.mark.left { stroke: var(--edge); stroke-width: 5; stroke-linejoin: round; paint-order: stroke }
.matched { background: radial-gradient(#4a3e34, #2c2420) }
.matched .mark { fill: var(--glow); stroke: none }
.route { fill: none; stroke: var(--bone); stroke-width: 7; opacity: 0.6 }

@media (max-width: 40rem) { nav { grid-template-columns: 1fr 1fr } }
