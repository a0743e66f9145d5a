.crack, .fern { fill: none; stroke: #241c17; stroke-linecap: round; stroke-linejoin: round }
.crack { stroke-width: 1.6; opacity: 0.5 }
.fern { stroke-width: 5; opacity: 0.2 }
.wet { filter: sepia(0.5) saturate(1.3) blur(1.2px) }
