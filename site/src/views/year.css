/* It's reversed so that a narrow screen starts at the latest week. */
.scroller { display: flex; flex-direction: row-reverse; overflow-x: auto }
.year { display: grid; flex: 1 0 44rem; grid-auto-columns: minmax(0, 1fr); grid-auto-flow: column; gap: 2px; padding: 0 .6rem .25rem 0 }
.column { display: grid; grid-template-columns: minmax(0, 1fr); gap: 2px }
small { height: 1rem; color: var(--muted-foreground); font-size: .6875rem; white-space: nowrap }

.tile.in-streak:is(.is-rest, .is-paused) { background-color: var(--tint-soft) }
.tile.is-done::after, .tile.in-streak.is-rest:not(.short)::after { content: none }
.tile.is-missed::after { inset: -25%; pointer-events: none }
.tile { cursor: pointer }
.picked { outline: 2px solid var(--foreground) }
.explanation { margin: -1rem 0 0; font-size: .8125rem; overflow-wrap: anywhere }

/* With no tint behind it, a rest day needs its dot. */
@media (forced-colors: active) {
  .tile.in-streak.is-rest:not(.short)::after { content: "" }
}
