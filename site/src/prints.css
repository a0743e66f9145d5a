path { stroke-linejoin: round }
stop { stop-color: var(--glow) }

.scuff { fill: var(--bone); opacity: 0.22 }
.lip { stroke: #c9b699; stroke-width: 3; opacity: 0.55 }
.shade { stroke: #150f0c; stroke-width: 3; opacity: 0.8 }
.hollow { fill: var(--stain); stroke: var(--stain); stroke-width: 1.5 }

/* Dull amber is about as light as the stone, so it has a dark edge. */
.left .hollow { stroke: var(--edge) }
.lit .hollow { fill: var(--glow); stroke: #fff9; animation: light 0.25s }
.left .halo { fill: url(#left-glow) }
.right .halo { fill: url(#right-glow) }

.ring { fill: none; stroke: white; stroke-width: 5; filter: drop-shadow(0 0 3px #150f0c) }
.leader { stroke: white; stroke-width: 2; stroke-linecap: round }

.pile {
  font-weight: bold;
  fill: white;
  stroke: #150f0c;
  stroke-width: 0.36em;
  stroke-linejoin: round;
  paint-order: stroke;
  text-anchor: middle;
  dominant-baseline: central;
}

.ripple {
  fill: none;
  stroke: var(--glow);
  stroke-width: 4;
  opacity: 0;
  transform-box: fill-box;
  transform-origin: center;
}

@media (prefers-reduced-motion: no-preference) {
  .ripple { animation: ripple 0.8s ease-out }
}

@keyframes light { from { fill: var(--stain) } }
@keyframes ripple { from { opacity: 1; transform: scale(0.2) } }
