.help { width: min(46rem, 100vw - 1.5rem); max-width: none }
header { display: flex; align-items: center; justify-content: space-between; margin: 0 }
h2 { margin: 0 }
.topics { display: grid; grid-template-columns: repeat(auto-fit, minmax(15rem, 1fr)); gap: 0 2.5rem }
h3 { margin: 1rem 0 .2rem; font-size: .9375rem }
p { margin: 0 0 .5rem; color: var(--muted-foreground) }
