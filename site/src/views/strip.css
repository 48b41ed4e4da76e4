.strip { --second-line: 0rem; display: flex; overflow-x: clip }
.week { position: relative; display: grid; flex-basis: 0; grid-auto-columns: minmax(0, 1fr); grid-auto-flow: column }
.day { position: relative; display: grid; padding: 1.2rem 0 calc(1.2rem + var(--second-line)) }
.day.is-today { background: var(--highlight) }
.day > .tile { grid-area: 1 / 1; width: calc(100% - 6px); margin: 3px }
.week-line { grid-area: 1 / 1; width: 1px; margin: -1.2rem 0 calc(-1.2rem - var(--second-line)) -1px; background: var(--border) }

/* A streak is a ribbon behind the tiles, which runs on through rest days and pauses. */
.in-streak::before { content: ""; grid-area: 1 / 1; background: var(--tint-soft) }
.streak-start::before { border-start-start-radius: 34%; border-end-start-radius: 34% }
.in-streak:is(.is-today, :has(+ .day:not(.in-streak)))::before { border-start-end-radius: 34%; border-end-end-radius: 34% }

.score, .new-schedule { position: absolute; font-size: .6875rem; line-height: 1rem; white-space: nowrap; pointer-events: none }
.score { inset: calc(100% - 1.1rem - var(--second-line)) 0 auto; display: flex; color: var(--muted-foreground); text-align: center }

/* A score that's wider than the days showing of its week runs toward the middle of the wall. */
.score > span { margin-inline: auto }
.week:last-child .score { flex-direction: row-reverse }
.score.met { color: var(--tint); font-weight: 600 }

/* A score that names its days does so on a second line, which the whole row makes room for. */
.strip:has(.score small) { --second-line: .8rem }
.score small { display: block; line-height: .8rem; color: var(--muted-foreground); font-size: inherit; font-weight: 400 }

.new-schedule {
  z-index: 1;
  display: flex;
  top: .15rem;
  left: -1px;
  max-width: calc(var(--days) * 100% - 2px);
  padding-left: .25rem;
  border-left: 2px solid var(--foreground);
  background: var(--card);
}

.new-schedule > span { overflow: hidden; text-overflow: ellipsis }
.new-schedule.before { right: calc(100% - 1px); left: auto; padding-right: .25rem; border-right: 2px solid var(--foreground); border-left: 0 }
.new-schedule.before::after { content: "→" / ""; margin-left: .2rem }

@media (width < 720px) {
  .day { padding-block: 1.1rem calc(1.1rem + var(--second-line)) }
  .day.is-today { background: none }
  .strip:not(:has(.new-schedule)) .day { padding-top: .5rem }

  /* There's text just above and below the days, so the line is short, and dark enough for a ribbon. */
  .week-line { margin-block: 3px; background: color-mix(in srgb, var(--muted-foreground) 50%, transparent) }
}

@media (forced-colors: active) {
  .week-line { background: CanvasText }
  .in-streak::before { border-block: 1px solid }
  .streak-start::before { border-inline-start: 1px solid }
  .in-streak:is(.is-today, :has(+ .day:not(.in-streak)))::before { border-inline-end: 1px solid }
}
