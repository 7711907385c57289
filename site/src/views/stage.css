.stage {
  grid-area: stage;
  position: relative;
  container-type: size;
  border-radius: var(--radius);

  /* This rounds the corners of all that's on the stage. `hidden` would also make it a box that
     scrolls, which would swallow the scroll margins that the welcome and the ending ask of the page. */
  overflow: clip;
}

#hill { position: absolute; inset: 0; width: 100%; height: 100%; }

/* On an upright phone the stage is as tall as the hill and the card below it. */
@media (max-width: 60rem) and (orientation: portrait) {
  .stage { container-type: normal; }
  #hill { position: static; display: block; height: calc((100vw - 1rem) / 1.5); }

  /* A hawk's view comes to the player, so that the page needn't scroll to it. */
  .stage.viewing { position: sticky; top: 0; z-index: 1; box-shadow: 0 0 0 0.5rem var(--night); }
}

/* The pause card hangs below a narrow stage, so there the hill and the veil round their own corners. */
@media (max-width: 30rem) and (orientation: portrait) {
  .stage.viewing { overflow: visible; }
  .viewing #hill, .viewing :global(.veil) { border-radius: inherit; }
}
