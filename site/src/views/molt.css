.molt {
  grid-area: molt;
  display: grid;
  grid-template: "hare count try back hold" auto "hare meter meter meter hold" auto / auto minmax(0, 1fr) auto auto 14.5rem;
  align-items: center;
  gap: 0.3rem 1.1rem;
  padding: 0.6rem 0.8rem;
  border-radius: var(--radius);
  background: var(--panel);
}

.molt :global(canvas) { grid-area: hare; width: 6.4rem; height: auto; }
#try { grid-area: try; }
#take-back { grid-area: back; touch-action: manipulation; }
.count { grid-area: count; color: var(--faint); }
#aim { margin-left: 0.3rem; color: var(--gold); white-space: nowrap; }
.count strong { color: var(--ink); font: 600 1.2rem var(--font-heading); }

.meter { grid-area: meter; display: flex; gap: 5px; margin: 0; padding: 0; color: var(--faint); list-style: none; font-size: 0.78rem; }
.meter li { flex-basis: 0; min-width: 0; margin: 0; text-align: center; }
.meter li.turning { color: var(--gold); }
.meter span { display: flex; gap: 1px; overflow: hidden; margin-bottom: 2px; border-radius: 5px; }
.meter i { flex: 1; height: 0.95rem; background: var(--fur); transition: background 0.2s; }
.meter i.white { background: var(--snow); }
.meter i.waiting { background: var(--frost); }
.meter i.aim { background: var(--gold); }
.meter i.waiting.aim { background: linear-gradient(var(--gold) 50%, var(--frost) 50%) var(--gold); }

#hold {
  grid-area: hold;
  display: grid;
  place-content: center;
  gap: 0.15rem;
  height: 4.4rem;
  border-radius: 14px;
  background: var(--gold);
  box-shadow: 0 4px 0 #9c7233;
  color: #241a0c;
  text-align: center;
  touch-action: none;
  user-select: none;
  -webkit-user-select: none;
  transition: background 0.15s, box-shadow 0.15s, translate 0.1s;
}

button strong { font: 700 1.35rem var(--font-heading); }
button small { color: inherit; font-size: 0.82rem; }
#hold.held { background: var(--snow); box-shadow: 0 0 22px #dbe8ff88; translate: 0 4px; }
#hold:disabled { opacity: 0.45; }
#hold[aria-disabled="true"] { background: var(--rule); box-shadow: none; color: var(--ink); opacity: 1; }

kbd {
  margin-left: 0.5rem;
  padding: 0 0.35rem;
  border: 1px solid #241a0c66;
  background: none;
  box-shadow: none;
  color: inherit;
}

/* Where the bar is short of room, the portrait gives way to the meter. */
@container game (max-width: 74rem) {
  .molt { grid-template: "count try back hold" auto "meter meter meter hold" auto / minmax(0, 1fr) auto auto 12.5rem; column-gap: 0.75rem; }
  .molt :global(canvas) { display: none; }
}

@container game (max-width: 64rem) {
  .molt { grid-template: "count try back" auto "meter hold hold" auto / minmax(0, 1fr) 6rem 6rem; }
  #try, #take-back { padding-inline: 0; }
  #hold { height: 3.6rem; }
}

@container game (max-width: 56rem) {
  .molt { grid-template-columns: minmax(0, 1fr) 4.75rem 4.75rem; column-gap: 0.5rem; padding-inline: 0.5rem; }
  .meter { gap: 2px; font-size: 0.65rem; }
  button strong { font-size: 1.1rem; }
  kbd { display: none; }
}

@media (max-width: 23rem) {
  button strong { font-size: 1.05rem; }
  kbd { display: none; }
}

@media (hover: none) {
  kbd { display: none; }
}

@media (max-width: 60rem) and (orientation: portrait) {
  .molt {
    position: sticky;
    bottom: 0;

    /* The bar comes before the panels for Tab and a screen reader. It's drawn after them, since it
       sticks to the window's foot only while its own place is further down. */
    order: 1;

    /* The stage sticks too during a hawk's view, and mustn't cover the button. */
    z-index: 2;

    grid-template: "hare count count" auto "hare meter meter" auto "try back hold" auto / 4.2rem 3.4rem minmax(0, 1fr);
    gap: 0.2rem 0.5rem;
    margin: 0 -0.5rem;
    padding: 0.4rem 0.75rem 0.8rem;
    border-radius: var(--radius) var(--radius) 0 0;
    box-shadow: 0 -4px 16px #0008;
  }

  .molt.unbegun { position: static; }
  .molt :global(canvas) { width: 4.2rem; }
  .meter { gap: 3px; font-size: 0.7rem; }
  .meter i { height: 0.6rem; }
  #try, #take-back { height: 100%; padding-inline: 0.4rem; border-radius: 14px; white-space: normal; }
  #hold { height: 3.6rem; }
}
