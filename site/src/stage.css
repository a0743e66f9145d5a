.stage { display: grid; user-select: none }
.stage > :global(svg) { grid-area: 1 / 1; width: 100%; overflow: visible }

/* A layer of its own keeps the stone beneath from being painted again on every frame. */
.scene { will-change: transform; touch-action: none }
.scene :global(*) { pointer-events: none }
.scene:has(.dragonfly) { cursor: none }

.aim { fill: none; stroke: var(--glow); stroke-linecap: round; stroke-linejoin: round }
.course { stroke-width: 3; stroke-dasharray: 0.1 9; opacity: 0.8 }
.outline { stroke-width: 2.2; stroke-dasharray: 2.5 4; fill: #0003 }
.fit .outline { stroke: white; stroke-dasharray: none; fill: var(--glow); fill-opacity: 0.4 }

.dragonfly { fill: #b9e6ff; stroke: #b9e6ff; stroke-linecap: round }
.wings { fill: #fff8; stroke-width: 0.7 }

@media (prefers-reduced-motion: no-preference) {
  .wings { animation: flutter 0.12s infinite alternate }
}

@keyframes flutter { to { transform: scaleY(0.78) } }

.stage > :global(.stone) { will-change: opacity; transition: opacity 1.2s }
.dusk > :global(.stone) { opacity: 0.5 }
