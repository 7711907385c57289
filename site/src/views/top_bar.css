header { grid-area: top; display: flex; align-items: center; gap: 0.25rem 1.5rem; }
h1 { font-size: 1.55rem; color: var(--gold); white-space: nowrap; }
.date { display: flex; align-items: baseline; gap: 0 0.75rem; white-space: nowrap; }
.date strong { min-width: 11.5rem; font: 600 1.1rem var(--font-heading); }
.tools { display: flex; align-items: center; gap: 0.25rem; margin-left: auto; }

.escapes { display: flex; align-items: center; gap: 0.2rem; white-space: nowrap; }
.escapes :global(svg) { color: var(--danger); fill: currentColor; transition: color 0.6s; }
.escapes .spent :global(svg) { color: var(--rule); }
.escapes span { display: flex; }
.escapes small { margin-left: 0.35rem; }

/* Where the bar is short of room, its words give way to its buttons. */
@container game (max-width: 68rem) {
  .date small, #share span { display: none; }
}

@container game (max-width: 52rem) {
  header { column-gap: 0.75rem; }
  h1 { font-size: 1.2rem; }
}

@media (max-width: 60rem) and (orientation: portrait) {
  header { display: grid; grid-template-columns: 1fr auto; gap: 0 0.5rem; }
  h1 { font-size: clamp(1rem, 4.8vw, 1.55rem); }
  .tools { grid-area: 1 / 2; gap: 0; }
  .date strong { min-width: 0; font-size: 1rem; }
  .date small { display: none; }
  .escapes { justify-content: end; }
}

@media (max-width: 30rem) {
  .tools button { width: 2rem; min-width: 0; padding: 0; }
  #share span { display: none; }
}

@media (max-width: 22rem) {
  .date strong { font-size: 0.85rem; }
}
