aside {
  display: flex;
  flex-wrap: wrap;
  gap: .5rem 1rem;
  align-items: center;
  justify-content: space-between;
  margin-block: -.25rem -.5rem;
  padding: .5rem .6rem .5rem 1rem;
  border-radius: .9rem;
  background: var(--highlight);
}

aside button { background: var(--card) }
p { margin: 0 }

section { display: grid; gap: 1.25rem; justify-items: center; padding: 12vh 0; text-align: center }
h1 { font-size: clamp(1.8rem, 5vw, 3rem); font-weight: 500; line-height: 1.15 }
section p { max-width: 34rem; color: var(--muted-foreground); font-size: 1.05rem }

.ideas { display: flex; flex-wrap: wrap; gap: .75rem; justify-content: center; margin-top: 1.5rem }
.ideas p { flex: 1 0 100%; max-width: none; font-size: .875rem }
.idea { display: flex; gap: .75rem; justify-content: start; width: 12rem; padding: .7rem; border: 1px solid var(--border); border-radius: .9rem; background: var(--card); box-shadow: var(--lift) }
.idea:hover { border-color: var(--tint) }
.words { display: grid; text-align: start }
small { color: var(--muted-foreground) }
