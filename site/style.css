@import "stet/look";

@palette { color: #b4491f; gray: warm; buttons: ink }

:root {
  --font-heading: "Iowan Old Style", Charter, Georgia, "Liberation Serif", serif;
  --radius: .6rem;
  --paper: light-dark(#faf6ef, #171412);
  --highlight: light-dark(#f5ead8, #302820);
  --urgent: light-dark(#ad3f16, #ff9c70);
  --lift: 0 1px 2px #3b24100f, 0 4px 14px #3b24100a;
  --hatching: repeating-linear-gradient(135deg, #8a7f7466 0 1.5px, transparent 1.5px 5px);
  --hatching-faint: repeating-linear-gradient(135deg, #8a7f741a 0 2px, transparent 2px 8px);
  --cross: polygon(28% 34%, 34% 28%, 50% 44%, 66% 28%, 72% 34%, 56% 50%, 72% 66%, 66% 72%, 50% 56%, 34% 72%, 28% 66%, 44% 50%);
  --check-mark: polygon(24% 53%, 31% 46%, 43% 58%, 69% 31%, 76% 38%, 43% 72%);
}

html { background: var(--paper) }

/* Each habit has one of these colors, which everything inside its element can use. */
.tint-green { --tint: light-dark(#2c7a45, #63c986) }
.tint-teal { --tint: light-dark(#0d7a78, #48c9c3) }
.tint-blue { --tint: light-dark(#2568c4, #74aefa) }
.tint-violet { --tint: light-dark(#7249c4, #b398f7) }
.tint-pink { --tint: light-dark(#bb3779, #f58ac0) }
.tint-red { --tint: light-dark(#c13636, #f98a85) }
.tint-orange { --tint: light-dark(#b85210, #f9a060) }
.tint-gold { --tint: light-dark(#8f6a00, #e3bd4a) }

[class*="tint-"] {
  --tint-soft: color-mix(in srgb, var(--tint) 19%, transparent);
  --tint-faint: color-mix(in srgb, var(--tint) 9%, transparent);
}

.page { max-width: 76rem; margin: auto; padding: 0 clamp(.75rem, 3vw, 2rem) 3rem }
.page > main { display: grid; grid-template-columns: minmax(0, 1fr); gap: 1.75rem }

.panel { padding: clamp(.75rem, 2.5vw, 1.25rem); border: 1px solid var(--border); border-radius: 1.1rem; background: var(--card); box-shadow: var(--lift) }
.panel > header { display: flex; flex-wrap: wrap; gap: .5rem 1rem; align-items: center; justify-content: space-between; margin-bottom: .75rem }
.panel h2 { font: 500 1.5rem/1.2 var(--font-heading); letter-spacing: 0 }

/* A tile is one day. Each verdict has its own shape, so that none is told by color alone. */
.tile { position: relative; display: block; min-width: 0; min-height: 0; aspect-ratio: 1; padding: 0; border-radius: 28%; transition: background-color .15s }
.tile::after { content: ""; position: absolute; inset: 0 }
button.tile:hover { outline: 2px solid var(--tint); outline-offset: 1px }
.tile.is-done { background: var(--tint) }
.tile.is-done::after { background: var(--card); clip-path: var(--check-mark) }
.tile.is-due { background: var(--card); box-shadow: inset 0 0 0 2px var(--tint) }
.tile.is-rest::after { background: var(--tint); clip-path: circle(10%); opacity: .6 }
.tile.is-missed::after { background: var(--urgent); clip-path: var(--cross) }
.tile.is-paused { background: var(--hatching) }
.tile.is-upcoming { box-shadow: inset 0 0 0 1px var(--border) }
.tile.is-not_started { background: #8a7f7412 }
.tile[aria-pressed="true"]:not(.is-done)::after { background: var(--muted-foreground); clip-path: var(--check-mark) }

/* A short day is filled partway up, behind the shape of its verdict. */
.tile.short::before {
  content: "";
  position: absolute;
  inset: 0;
  border-radius: inherit;
  background: linear-gradient(to top, color-mix(in srgb, var(--tint) 40%, transparent) var(--filled), transparent 0);
  box-shadow: inset 0 0 0 1px color-mix(in srgb, var(--tint) 40%, transparent);
}

.tile.short.is-rest::after { opacity: 1 }

/* A form hangs from the top, so that its fields stay put when another appears below them. */
dialog:has(form) { margin-top: 5vh; max-height: 90dvh }
dialog .apart { margin-inline-end: auto }
dialog h2 { font: 500 1.5rem/1.2 var(--font-heading); letter-spacing: 0; overflow-wrap: anywhere }

/* A row of radio buttons or checkboxes, drawn as buttons. Each input covers its label, unseen. */
.choices { display: flex; gap: .3rem; width: 100% }

.choices > label {
  position: relative;
  display: flex;
  flex: 1;
  align-items: center;
  justify-content: center;
  min-width: 0;
  min-height: 2.3rem;
  margin: 0;
  border: 1px solid var(--border);
  border-radius: var(--radius);
  text-align: center;
}

.choices input { position: absolute; inset: 0; width: 100%; height: 100%; margin: 0; opacity: 0; cursor: pointer }
.choices > label:has(:checked) { border-color: var(--tint); background: var(--tint-soft); font-weight: 600 }
.choices > label:has(:focus-visible) { outline: 2px solid var(--foreground); outline-offset: 1px }

/* A tooltip lies over the next row of days, and mustn't take a click that's meant for one. */
.tip { max-width: min(30rem, 90vw); pointer-events: none }

/* A contrast theme drops backgrounds and shadows, and a day is drawn with nothing else. So a day
   keeps them, in the theme's own colors. */
@media (forced-colors: active) {
  .tile {
    --tint: CanvasText;
    --tint-soft: transparent;
    --card: Canvas;
    --urgent: CanvasText;
    --muted-foreground: CanvasText;
    --hatching: repeating-linear-gradient(135deg, CanvasText 0 1px, transparent 1px 4px);
    border: 0;
    forced-color-adjust: none;
  }

  .tile:focus-visible { outline-color: Highlight }
  .tile.is-rest::after { clip-path: circle(14%); opacity: 1 }
  .tile.is-upcoming { border: 1px dashed GrayText; box-shadow: none }
  .tile.short::before { background: linear-gradient(to top, color-mix(in srgb, CanvasText 50%, Canvas) var(--filled), transparent 0); box-shadow: inset 0 0 0 1px CanvasText }
  .choices > label:has(:checked) { border-color: Highlight; background: Highlight; color: HighlightText; forced-color-adjust: none }
}
