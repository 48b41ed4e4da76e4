footer { display: flex; flex-wrap: wrap; gap: .25rem; align-items: center; margin-top: 1.5rem }
p { margin: 0 auto 0 0; color: var(--muted-foreground); font-size: .8125rem }
label { display: flex; flex: 1 0 100%; gap: .5rem; align-items: center; margin: 0 0 .5rem; font-size: .8125rem }
select { width: auto }

/* It stays in sight however far the page has scrolled, and doesn't move the days under the pointer. */
.unsaved { position: sticky; z-index: 3; bottom: .5rem; display: flex; flex-wrap: wrap; gap: .5rem; align-items: center; margin-top: 1.5rem; box-shadow: var(--lift) }
.unsaved > span { flex: 1 1 22rem }
