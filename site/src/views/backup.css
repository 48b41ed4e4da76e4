/* It stays in sight however far the page has scrolled, and doesn't move the days under the pointer. */
.unsaved { position: sticky; z-index: 3; bottom: .5rem; display: flex; flex-wrap: wrap; gap: .5rem; align-items: center; margin-top: 1.5rem; box-shadow: var(--lift) }
.unsaved > span { flex: 1 1 22rem }
