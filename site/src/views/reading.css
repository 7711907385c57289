.reading {
  width: min(50rem, 150dvh, 100% - 1.5rem);
  max-width: none;

  /* The footer takes the place of this padding, so that no words show below it. */
  padding-bottom: 0;
}

footer {
  position: sticky;
  bottom: 0;
  justify-content: start;
  margin-block: 0;
  padding-block: 0.5rem 0.75rem;
  border-top: 1px solid var(--rule);
  background: var(--night);
}
