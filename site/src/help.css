h2 { font: 1.6rem var(--font-heading); outline: none }
p { margin: 0 }
strong { color: var(--glow) }

@media (pointer: coarse) {
  .with-mouse { display: none }
}

@media not (pointer: coarse) { .with-touch { display: none } }
@media (max-width: 50rem) { .with-touch { font-size: 0.875rem; line-height: 1.25 } }
