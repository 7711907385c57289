.days { display: flex; margin: 0; padding: 0; }

li {
  display: grid;
  flex: 1 1 0;
  place-content: center stretch;
  justify-items: center;
  margin: 0;
  padding: 0.25rem 0;
  border-radius: 8px;
  font-variant-numeric: tabular-nums;
  white-space: nowrap;
}

li:first-child { background: #ffffff12; }
.winter { color: var(--faint); font: italic 1rem var(--font-heading); }

svg { width: 100%; max-width: 3.6rem; height: auto; }
circle { fill: var(--gold); stroke: var(--night); stroke-width: 1.2; }
.earth { fill: #85603a; }
.possible { fill: #b9bcc4; }
.certain { fill: #fff; }

@media (max-width: 36rem) {
  svg { max-width: 2.9rem; }
}
