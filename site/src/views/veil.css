.veil {
  --veil-margin: clamp(0.6rem, 2vw, 1.75rem);
  position: absolute;
  inset: 0;
  display: grid;
  grid-template-columns: minmax(0, min(52rem, 165cqh));
  place-content: safe center;
  padding: var(--veil-margin);
  overflow: auto;
  background: #10141bdd;
}

@media (prefers-reduced-motion: no-preference) {
  .veil { animation: appear 0.35s ease-out; }
}

@keyframes appear { from { opacity: 0; } }
