.details { --emblem-size: 3rem; width: min(56rem, 100vw - 1.5rem); max-width: none }
.record { display: grid; grid-template-columns: minmax(0, 1fr); gap: 1.25rem }
header { display: flex; gap: .6rem; align-items: center }
hgroup { flex: 1; min-width: 0; overflow-wrap: anywhere }
hgroup > * { margin: 0 }

dl { display: grid; grid-template-columns: repeat(auto-fit, minmax(7.5rem, 1fr)); gap: .5rem; margin: 0 }
dl > div { display: block; padding: .7rem .9rem; border-radius: .9rem; background: var(--tint-faint) }
dt { color: var(--muted-foreground); font-size: .8125rem }
dd { margin: 0; color: var(--tint); font-size: 1.9rem; font-weight: 700; line-height: 1.2 }
.counted { margin: -.75rem 0 0; font-size: .8125rem }
