.pauses { outline: none }
ul { display: grid; grid-template-columns: repeat(auto-fill, minmax(min(100%, 26rem), 1fr)); gap: .5rem; margin: 0; padding: 0 }
li { display: flex; flex-wrap: wrap; gap: .25rem .75rem; align-items: center; margin: 0; padding: .6rem .7rem; border: 1px solid var(--border); border-radius: .9rem }
li .tile { flex: none; width: 2.1rem }
.words { display: grid; flex: 1 1 10rem; overflow-wrap: anywhere }
.buttons { display: flex; gap: .25rem; align-items: center; margin-inline-start: auto }
small { color: var(--muted-foreground) }
p { margin: 0 }
details { margin: .5rem 0 0; padding: 0; border: 0 }
summary { width: fit-content; color: var(--muted-foreground) }
