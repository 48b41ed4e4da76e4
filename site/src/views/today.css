.today { display: grid; gap: 1.25rem }
hgroup p { color: var(--muted-foreground) }
h1 { font-size: clamp(1.6rem, 4vw, 2.5rem); font-weight: 500; line-height: 1.15 }

h2 {
  margin-bottom: .5rem;
  color: var(--muted-foreground);
  font: 600 .75rem var(--font-sans);
  letter-spacing: .08em;
  text-transform: uppercase;
}

.must h2 { color: var(--urgent) }
.groups { display: grid; grid-template-columns: repeat(auto-fit, minmax(min(100%, 22rem), 1fr)); gap: 1.25rem 1.5rem }
ul { display: grid; gap: .5rem; margin: 0; padding: 0; list-style: none }
li { margin: 0 }

.item, .nothing { display: grid; min-height: 3.9rem; border: 1px solid var(--border); border-radius: .9rem }
.item > label, .nothing { padding: .6rem .9rem .6rem .7rem }
.nothing { place-items: center; border-style: dashed; color: var(--muted-foreground) }
.item { grid-template-columns: minmax(0, 1fr); transition: background .2s }
.item > label { display: flex; gap: .75rem; align-items: center; font-weight: 400 }
.item > label:has(input) { cursor: pointer }
.item:has(> label:hover input) { border-color: var(--tint) }
.must .item { background: var(--card); box-shadow: var(--lift) }
.groups .item:has(:checked) { border-color: transparent; background: var(--tint-faint); box-shadow: none }
.off .item { background: var(--hatching-faint) }

.forgotten { display: flex; flex-wrap: wrap; gap: .4rem; align-items: center; color: var(--muted-foreground) }
.forgotten button { max-width: 100%; background: var(--highlight); white-space: normal; overflow-wrap: anywhere }

.words { display: grid; flex: 1; min-width: 0; overflow-wrap: anywhere }
strong { margin-inline-end: .2rem; font-size: 1rem }
small, .advice { color: var(--muted-foreground); font-size: .8125rem }
.must .item:not(:has(:checked)) .advice { color: var(--urgent) }
.streak { display: grid; grid-template-columns: auto auto; gap: 0 .15rem; place-items: center start; color: var(--tint) }
.streak > :global(svg) { justify-self: end }
.counted { grid-column: span 2; color: var(--muted-foreground); font-size: .6875rem; line-height: 1.2 }

input {
  display: block;
  flex: none;
  width: 1.9rem;
  height: 1.9rem;
  margin: 0;
  border: 2px solid var(--tint);
  border-radius: 50%;
  background: none;
  appearance: none;
  cursor: pointer;
}

input::before { content: none }
input:checked { background: var(--tint) }
input:checked::after { content: ""; display: block; width: 100%; height: 100%; background: var(--card); clip-path: var(--check-mark) }

@media (prefers-reduced-motion: no-preference) {
  input { transition: scale .35s cubic-bezier(.3, 2.4, .5, 1) }
  label:active input { scale: .8; transition-duration: .05s }
}

@media (forced-colors: active) {
  input { --tint: CanvasText; --card: Canvas; forced-color-adjust: none }
  input:focus-visible { outline-color: Highlight }
}
