dl { display: block; margin: 0.25rem 0 1rem; }
dt { margin-top: 0.75rem; color: var(--gold); font: 600 1.05rem var(--font-heading); }
dd { margin: 0.1rem 0 0; }
