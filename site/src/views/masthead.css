.masthead { display: flex; gap: .4rem; align-items: center; padding: 1rem 0 1.25rem }
.logo { display: flex; gap: .35rem; align-items: center; margin-inline-end: auto; font: 600 1.25rem var(--font-heading); white-space: nowrap }
.logo :global(svg) { color: var(--urgent) }
