.choices.looks { --emblem-size: 2.1rem; display: grid; grid-template-columns: repeat(8, auto); gap: .15rem 0; justify-content: space-between }
.choices.looks > label { min-height: 0; padding: 2px; border: 2px solid transparent; border-radius: 34%; background: none }
.choices.looks > label:has(:checked) { border-color: var(--tint) }
.swatch { width: 1.5rem; height: 1.5rem; margin: .3rem; border-radius: 50%; background: var(--tint) }

/* The form can be taller than the window, so its buttons and any mistake stay in sight. */
footer { position: sticky; bottom: -1.5rem; flex-wrap: wrap; margin-bottom: -1.5rem; padding-bottom: 1.5rem; background: var(--card) }
footer > .alert { flex: 1 0 100%; margin: 0 }
form :global(input) { scroll-margin-bottom: 6rem }

@media (width < 420px) {
  .choices.looks { --emblem-size: 1.6rem }
  .swatch { margin: .05rem }
}

@media (forced-colors: active) {
  .swatch { forced-color-adjust: none }
  .choices.looks > label { border-color: Canvas }
  .choices.looks > label:has(:checked) { border-color: Highlight; background: none; color: CanvasText; forced-color-adjust: auto }
}
