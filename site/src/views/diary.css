.diary { display: flex; flex: 1; flex-direction: column; min-height: 7rem; }
.blank { padding: 0.2rem 0.3rem; color: var(--faint); font: italic 1rem/1.35 var(--font-heading); }

ol { margin: 0; padding: 0; overflow-y: auto; list-style: none; scrollbar-width: thin; }
li { margin: 0; border-top: 1px solid var(--rule); }

li button { display: grid; gap: 0.1rem; width: 100%; padding: 0.45rem 0.3rem; text-align: left; }
li button:hover { background: #ffffff0c; }
li button:focus-visible { outline-offset: -2px; }

.heading { display: flex; align-items: baseline; justify-content: space-between; }
.heading strong { color: var(--tone); font-size: 0.9rem; }
.heading small { font-size: 0.78rem; }
.story { font: italic 0.98rem/1.3 var(--font-heading); white-space: normal; }
.outcome-unseen .story { color: var(--faint); }

@media (max-width: 60rem) and (orientation: portrait) {
  ol { max-height: 24rem; }
}
