/* The welcome and the pause card are both notices, which lie in a corner of the hill. */
.notice {
  position: absolute;
  top: 1rem;
  left: 1rem;
  display: grid;
  justify-items: start;
  max-width: min(26rem, 100% - 2rem);
  max-height: calc(100% - 2rem);
  overflow-y: auto;
  border-radius: var(--radius);
  background: #171d26ee;
  box-shadow: 0 8px 30px #0005;
}

h2 { font-size: 1.5rem; line-height: 1.15; }

@container game (max-width: 56rem) {
  .notice { top: 0.5rem; max-height: calc(100% - 1rem); }
  h2 { font-size: 1.2rem; }
}

.welcome { gap: 0.7rem; padding: 1.1rem 1.3rem 1.2rem; }
.welcome.on-right { right: 1rem; left: auto; }

/* On a small hillside the welcome closes up to keep its buttons in view, and sooner if a best score
   or a broken link has added a line. */
@container game (max-width: 56rem) {
  .welcome { gap: 0.5rem; padding: 0.7rem 0.8rem; }
}

@container game (max-width: 64rem) {
  .welcome.has-extra-line { gap: 0.3rem; line-height: 1.2; }
}

/* On an upright phone it goes below the hill. */
@media (max-width: 60rem) and (orientation: portrait) {
  .welcome {
    position: static;
    max-width: none;
    max-height: none;
    overflow: visible;
    border-radius: 0;
    background: var(--panel);
  }

  /* If the page has to scroll to the welcome's button, it keeps the title in sight too. */
  .row button { scroll-margin-top: 24rem; }
}

/* The pause card is one row. During a hawk's view it keeps below the picture and the verdict, at the
   foot of the hill. A narrow hill has no room to spare, so there it hangs below. */
.paused {
  grid-auto-flow: column;
  align-items: center;
  gap: 1.25rem;
  padding: 0.7rem 1rem;

  @media (max-width: 60rem) and (orientation: portrait) {
    left: 0.5rem;
    gap: 0.6rem;
    max-width: none;
    padding: 0.6rem;
  }

  &.below-view {
    top: auto;
    bottom: 0.3rem;
    padding-block: 0.3rem;

    @media (max-width: 30rem) and (orientation: portrait) { top: 100%; bottom: auto; }
  }
}

/* "Go on" moves over for it. */
.making-way { align-self: end; }
