.amounts { display: flex; flex-wrap: wrap; gap: .4rem .75rem; align-items: center; padding: 0 .9rem .7rem }
.so-far { flex: 1 1 auto; min-width: 0; color: var(--tint); font-weight: 600; overflow-wrap: anywhere }
form { display: flex; flex-direction: row; gap: .35rem; align-items: center; margin: 0; margin-inline-start: auto }
form > button { background: var(--tint-soft) }
input { width: 5.5rem; min-width: 0 }

/* Tapping +1 twice in a row mustn't zoom the page. */
button { touch-action: manipulation }
