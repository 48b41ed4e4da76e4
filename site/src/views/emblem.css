.emblem {
  display: grid;
  flex: none;
  place-items: center;
  width: var(--emblem-size, 2.5rem);
  aspect-ratio: 1;
  border-radius: 30%;
  background: var(--tint-soft);
  color: var(--tint);
}

.emblem :global(svg) { width: 55%; height: 55% }
