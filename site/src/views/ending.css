/* If she saw the winter in, the hill shows through. */
.veil.clear { background: none; }

.ending {
  display: grid;
  justify-self: center;
  gap: 0.65rem;
  width: min(100%, 40rem, 125cqh);
  padding: 1.1rem 1.25rem;
  border-radius: var(--radius);
  outline: none;
  background: var(--night);
  box-shadow: 0 10px 40px #0006;
  text-align: center;
}

h2 { color: var(--gold); font-size: clamp(1.4rem, 2.8vw, 2.3rem); line-height: 1.1; }

dl { display: flex; justify-content: center; gap: clamp(1rem, 4vw, 3rem); margin: 0; }
dl div { display: flex; flex-direction: column-reverse; }
dt { color: var(--faint); font-weight: normal; }
dd { margin: 0; color: var(--tone); font: 600 1.9rem/1.1 var(--font-heading); }

.hindsight { text-wrap: balance; }
.row { justify-content: center; }

/* On an upright phone the ending goes below the hill. */
@media (max-width: 60rem) and (orientation: portrait) {
  .veil.behind-ending { position: static; grid-template-columns: minmax(0, 1fr); padding: 0; overflow: visible; }

  .ending {
    width: 100%;
    padding: 1rem 0.6rem;
    border-radius: 0;
    background: var(--panel);

    /* As the ending takes the focus, the page scrolls far enough for it to clear the molt bar. */
    scroll-margin-bottom: 9rem;
  }
}

/* On a small phone it closes up, to fit above that bar. */
@media (max-height: 40rem) and (orientation: portrait) {
  .ending { gap: 0.4rem; padding-block: 0.5rem; }
}

@media (max-width: 23rem) {
  .row button { padding-inline: 0.5rem; font-size: 0.82rem; }
}
