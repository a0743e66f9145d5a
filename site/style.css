@import "stet/look";

@palette { color: #f2b04e; gray: warm }

:root {
  --font-heading: "Iowan Old Style", "Palatino Linotype", Palatino, Georgia, "Liberation Serif", serif;
  --amber: #ffbe55;
  --teal: #63e6dc;
  --bone: #f6ecd6;
}

body { background: #16120f }

/* Each foot has a dull stain for its fossils, and a glow for when they're lit. */
.left { --glow: var(--amber); --stain: #ad7a14; --edge: #3f2a05 }
.right { --glow: var(--teal); --stain: #17454b }
