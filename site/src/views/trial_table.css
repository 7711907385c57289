/* The columns keep their widths as the slider moves. */
table { width: 100%; table-layout: fixed; }

th, td {
  padding: 0.45rem 0.5rem;
  border: none;
  background: var(--night);
  box-shadow: inset 0 -1px var(--rule);
  font-size: clamp(0.72rem, 1.7vw, 0.94rem);
  font-variant-numeric: tabular-nums;
  line-height: 1.3;
  vertical-align: top;
  white-space: normal;
}

/* The table scrolls under its days, except on paper. */
@media screen {
  .scroller { position: relative; isolation: isolate; overflow: auto; }
  thead th { position: sticky; top: 0; z-index: 1; }
  td { overflow: hidden; text-overflow: ellipsis; }
}

tbody th { color: var(--ink); font-weight: 600; }
th small { display: block; font-size: inherit; font-weight: normal; }

.verdicts strong { color: var(--tone); }
.snow { position: relative; color: var(--faint); }
.only { font-style: italic; }
.key { font-size: 0.78rem; }

/* This lies over the table's foot and takes no room, so showing it can't change what fits. */
:global(dialog.trial) > .more { position: relative; z-index: 2; margin-top: -0.5rem; pointer-events: none; }
.more::before { content: ""; position: absolute; inset: auto 0 0; height: 1.75rem; background: linear-gradient(transparent, var(--night)); }

.more span {
  position: absolute;
  bottom: -0.4rem;
  left: 50%;
  display: flex;
  align-items: center;
  gap: 0.2rem;
  padding: 0 0.6rem;
  border-radius: 1rem;
  background: var(--rule);
  color: var(--gold);
  font-size: 0.78rem;
  translate: -50%;
}

.strip { display: flex; overflow: hidden; height: 0.55rem; margin-block: 0.2rem; border-radius: 3px; }
.strip i { flex-basis: 0; background: var(--tone); }

/* An upright phone draws the same table with the places across and the days down. */
@media (max-width: 36rem) and (orientation: portrait) {
  table { display: grid; grid-template: repeat(6, auto) / min-content repeat(3, minmax(0, 1fr)); }
  thead, tbody, tr { display: grid; grid-row: 1 / -1; grid-template: subgrid / subgrid; }
  tbody { grid-column: 2 / -1; }
  th, td { padding: 0.3rem 0.4rem 0.3rem 0; font-size: clamp(0.7rem, 3vw, 0.85rem); }

  /* So it's the places that stay in view as it scrolls. */
  tbody th { position: sticky; top: 0; z-index: 1; }
  thead th { position: static; }
}
