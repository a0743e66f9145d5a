main { display: grid; grid-template-columns: repeat(3, 1fr) }
.slab { display: grid }
.slab > :global(svg) { grid-area: 1 / 1 }
