:global(dialog.trial) {
  display: flex;
  flex-direction: column;
  gap: 0.75rem;
  width: min(62rem, 100% - 1rem);
  max-width: none;
  max-height: calc(100dvh - 1rem);
  padding: clamp(0.75rem, 3vmin, 1.5rem);
}

header {
  display: grid;
  grid-template: "hare title count" auto "hare slider slider" auto / auto minmax(0, 1fr) auto;
  align-items: center;
  gap: 0 1rem;
  margin: 0;
}

header :global(canvas) { grid-area: hare; width: clamp(5rem, 17vmin, 8rem); height: auto; }
h2 { grid-area: title; color: var(--gold); font-size: 1.4rem; }
header p { grid-area: count; color: var(--faint); }
header strong { color: var(--ink); font: 600 1.2rem var(--font-heading); }
input { grid-area: slider; width: 100%; height: 2rem; margin: 0; }

footer { display: flex; flex-wrap: wrap; justify-content: end; gap: 0.5rem; margin: 0; }

@media (max-width: 36rem) and (orientation: portrait) {
  header { grid-template: "hare title" auto "hare count" auto "slider slider" auto / auto minmax(0, 1fr); }
}
