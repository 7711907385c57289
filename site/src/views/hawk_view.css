.hawk-view {
  display: grid;
  grid-template-columns: minmax(0, 1.2fr) minmax(0, 1fr);
  align-items: center;
  gap: clamp(0.75rem, 3vw, 2.25rem);
}

figure { display: grid; justify-items: center; gap: 0.6rem; margin: 0; }
figcaption { margin: 0; color: var(--faint); font-size: 0.85rem; line-height: 1.2; text-align: center; text-wrap: balance; }

.picture {
  width: 100%;
  height: auto;
  border-radius: 50%;
  box-shadow: 0 0 0 3px var(--tone), 0 0 50px #000a;
}

.words { display: flex; flex-direction: column; align-items: start; gap: 0.6rem; }
h2 { color: var(--tone); font-size: clamp(1.25rem, 2.8vw, 2.4rem); line-height: 1.05; }
.story { font: italic 1.15rem/1.4 var(--font-heading); }

.gauge { display: flex; gap: 3px; width: 100%; margin-bottom: 1.3rem; }
.gauge i { position: relative; flex: 1; height: 0.6rem; border-radius: 2px; background: var(--rule); }
.gauge i.lit { background: var(--tone); }

.gauge span {
  position: absolute;
  top: 100%;
  padding: 0.15rem 0 0 0.3rem;
  border-left: 1px solid var(--faint);
  color: var(--faint);
  font-size: 0.75rem;
  font-style: normal;
  white-space: nowrap;
}

@media (max-width: 36rem) {
  .words { gap: 0.3rem; font-size: 0.85rem; line-height: 1.3; }
  .gauge { gap: 2px; }
  figure { gap: 0.4rem; }
  figcaption { font-size: 0.72rem; }
  .picture { width: 88%; }
}

@media (max-width: 22rem) {
  .gauge span { padding-left: 0.1rem; font-size: 0.6rem; }
}

/* Over the hill, the picture leaves room for its caption. A story that's too long scrolls by itself,
   and doesn't push the picture out. */
.over-hill .picture { max-width: calc(100cqh - 6.5rem); }
.over-hill .words { max-height: calc(100cqh - 2 * var(--veil-margin)); }
.over-hill .story { overflow-y: auto; }

/* A small hill has no room for the story, but it's in the diary. */
@media (max-width: 36rem) {
  .over-hill .story { display: none; }
}

@media (prefers-reduced-motion: no-preference) {
  .over-hill .picture { animation: focus-in 0.5s ease-out; }
}

@keyframes focus-in { from { scale: 0.55; } }

/* In the diary, the picture leaves room for its caption and for "Close". */
.in-diary { margin-bottom: 0.75rem; }
.in-diary .picture { max-width: calc(100dvh - 12rem); }

@media (max-width: 36rem) and (orientation: portrait) {
  .in-diary { grid-template-columns: 1fr; }
}
