@import "stet/look";

@palette { color: #b4491f; gray: warm; buttons: ink }

:root {
  --font-heading: "Iowan Old Style", Charter, Georgia, "Liberation Serif", serif;
  --radius: .6rem;
  --paper: light-dark(#faf6ef, #171412);
  --urgent: light-dark(#ad3f16, #ff9c70);
  --lift: 0 1px 2px #3b24100f, 0 4px 14px #3b24100a;
  --hatching: repeating-linear-gradient(135deg, #8a7f7466 0 1.5px, transparent 1.5px 5px);
  --hatching-faint: repeating-linear-gradient(135deg, #8a7f741a 0 2px, transparent 2px 8px);
  --check-mark: polygon(24% 53%, 31% 46%, 43% 58%, 69% 31%, 76% 38%, 43% 72%);
}

html { background: var(--paper) }

/* Each habit has one of these colors, which everything inside its element can use. */
.tint-green { --tint: light-dark(#2c7a45, #63c986) }
.tint-teal { --tint: light-dark(#0d7a78, #48c9c3) }
.tint-blue { --tint: light-dark(#2568c4, #74aefa) }
.tint-violet { --tint: light-dark(#7249c4, #b398f7) }
.tint-pink { --tint: light-dark(#bb3779, #f58ac0) }
.tint-red { --tint: light-dark(#c13636, #f98a85) }
.tint-orange { --tint: light-dark(#b85210, #f9a060) }
.tint-gold { --tint: light-dark(#8f6a00, #e3bd4a) }

[class*="tint-"] {
  --tint-soft: color-mix(in srgb, var(--tint) 19%, transparent);
  --tint-faint: color-mix(in srgb, var(--tint) 9%, transparent);
}

.page { max-width: 76rem; margin: auto; padding: 0 clamp(.75rem, 3vw, 2rem) 3rem }
.page > main { display: grid; grid-template-columns: minmax(0, 1fr); gap: 1.75rem }
.masthead { display: flex; gap: .4rem; align-items: center; padding: 1rem 0 1.25rem }
.logo { display: flex; gap: .35rem; align-items: center; margin-inline-end: auto; font: 600 1.25rem var(--font-heading); white-space: nowrap }
.logo svg { color: var(--urgent) }
