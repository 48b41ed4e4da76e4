.wall { --emblem-size: 2.1rem }
hgroup { flex-grow: 1 }
.explain { margin: 0; padding-block: .4rem }
.pager { display: flex; gap: .25rem; align-items: center; margin-inline-start: auto }
.pager :disabled { visibility: hidden }
.range { min-width: 12rem; font-weight: 500; text-align: center }

.wall-row { display: grid; grid-template: "name days figures" / 12.5rem minmax(0, 1fr) 6.5rem; align-items: center }
.rows { gap: 0 }
.rows :global(.sortable-row) { position: relative; display: block; margin: 0; padding: 0; border: 0 }
.rows :global(.sortable-handle) { position: absolute; top: calc(50% - 1rem); left: -.85rem; opacity: .5 }
.rows :global(.sortable-handle:is(:hover, :focus-visible)) { opacity: 1 }
.heading { position: sticky; z-index: 2; top: 0; background: var(--card) }
.days { grid-area: days }
small { color: var(--muted-foreground); font-size: .75rem }

.dates { display: grid; grid-auto-columns: minmax(0, 1fr); grid-auto-flow: column }
.dates > span { display: grid; padding: .35rem 0; border-radius: .5rem .5rem 0 0; font-size: .8125rem; line-height: 1.3; text-align: center }
.dates small { font-size: .6875rem }
.dates b { color: var(--foreground) }
.dates .is-today { background: var(--highlight); color: var(--urgent); font-weight: 700 }

.name { display: flex; grid-area: name; gap: .6rem; align-items: center; justify-content: start; min-width: 0; margin-inline: 1.1rem .5rem; text-align: start }
.name strong { display: -webkit-box; overflow: hidden; -webkit-box-orient: vertical; -webkit-line-clamp: 2 }
.name:hover strong { text-decoration: underline }
.name > span:last-child { display: grid; min-width: 0; line-height: 1.3; overflow-wrap: anywhere }

.figures { display: grid; grid-area: figures; grid-template-columns: 1fr 1fr; align-items: baseline; text-align: end }
.current { color: var(--tint); font-size: 1.4rem }
.best { color: var(--muted-foreground); font-size: 1rem; font-weight: 500 }

.legend {
  --tint: var(--muted-foreground);
  --tint-soft: color-mix(in srgb, var(--tint) 19%, transparent);
  display: flex;
  flex-wrap: wrap;
  gap: .4rem 1.1rem;
  margin: 0;
  padding: .9rem 0 0;
  color: var(--muted-foreground);
  font-size: .75rem;
}

.legend li { display: flex; gap: .35rem; align-items: center; margin: 0 }
.legend .tile { width: 1rem }
.ribbon { width: 2rem; height: 1rem; border-radius: .35rem; background: var(--tint-soft) }
.divider { width: 2px; height: 1rem; background: var(--foreground) }

@media (width < 720px) {
  .wall-row { grid-template: "name figures" "days days" / minmax(0, 1fr) 6.5rem }
  .wall-row:not(.heading) { padding-top: .6rem }
  .rows :global(.sortable-handle) { top: .65rem }
  .range { min-width: 7.5rem }
  .pager { flex: 1 0 100% }
  .pager > :first-child { order: 1; margin-inline-start: auto }
  .dates .is-today { border-radius: .5rem }
  .heading .figures { display: none }
  .figures { display: flex; gap: .5rem; justify-content: end }
  .best { font-size: .8125rem; white-space: nowrap }
  .best::before { content: "best " / "" }
}

@media (forced-colors: active) {
  .ribbon { border: 1px solid }
  .divider { background: CanvasText }
}
