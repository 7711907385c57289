/* The top edge is fixed, so that the slider stays under the finger when the table's height changes. */
:global(dialog.trial) {
  --top: max(0.5rem, 50dvh - 23rem);
  display: flex;
  flex-direction: column;
  gap: 0.5rem;
  width: min(62rem, 100% - 1rem);
  max-width: none;
  max-height: calc(100dvh - var(--top) - 0.5rem);
  margin: var(--top) auto auto;
  padding: clamp(0.5rem, 2.8vmin, 1.5rem);
}

:global(dialog.trial > *) { margin: 0; padding: 0; }

header {
  display: grid;
  grid-template: "hare title count" auto "hare slider slider" auto / auto minmax(0, 1fr) auto;
  align-items: center;
  gap: 0 1rem;
}

header :global(canvas) { grid-area: hare; width: clamp(5rem, 17vmin, 8rem); height: auto; }
h2 { grid-area: title; color: var(--gold); font-size: 1.4rem; }
header p { grid-area: count; color: var(--faint); }
header strong { color: var(--ink); font: 600 1.2rem var(--font-heading); }
input { grid-area: slider; width: 100%; height: 2rem; margin: 0; }

/* The buttons keep to the left, since toasts appear on the right. */
footer { display: flex; flex-wrap: wrap; justify-content: start; gap: 0.5rem; }

@media (max-width: 36rem) and (orientation: portrait) {
  header { grid-template: "hare title" auto "hare count" auto "slider slider" auto / auto minmax(0, 1fr); }
}

@media (max-width: 25rem) {
  footer button { padding-inline: 0.5rem; font-size: 0.82rem; }
}
