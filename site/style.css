@import "stet/look";

@palette { color: #e2a857; gray: cool }

:root {
  --font-heading: "Iowan Old Style", "Palatino Linotype", Palatino, Georgia, "Liberation Serif", serif;
  --font-size: 0.94rem;
  --radius: 12px;
  --night: #171d26;
  --panel: #212936;
  --rule: #354052;
  --ink: #f1ece2;
  --faint: #a7b1c1;
  --gold: #e9b872;
  --snow: #f6f8fb;
  --frost: #58aef5;
  --fur: #93683c;
  --safe: #93d0a6;
  --wary: #f0c75e;
  --danger: #ff8b6b;
  background: var(--night);
}

body { background: var(--night); color: var(--ink); }
h1, h2, h3, p { margin: 0; }
h1, h2, h3 { font-family: var(--font-heading); font-weight: 600; letter-spacing: 0; }
small { color: var(--faint); }
button:not(.primary, .ghost, .plain, .link) { background: var(--rule); }
button:not(.primary, .ghost, .plain, .link):hover { background: #44516a; }

/* The game fills the window, with the hill as large as its shape allows. */
.game {
  container: game / inline-size;
  display: grid;
  grid-template:
    "top top" auto
    "stage side" minmax(0, 1fr)
    "molt side" auto / minmax(0, 1fr) 23rem;
  gap: 0.75rem;
  height: 100dvh;
  min-height: 37rem;
  max-width: min(110rem, 200dvh);
  max-height: 70vw;
  margin: auto;
  padding: 0.6rem 1rem 1rem;
  background: var(--night);
  color: var(--ink);
}

.stage {
  grid-area: stage;
  position: relative;
  container-type: size;
  overflow: clip;
  border-radius: var(--radius);
}

#hill { position: absolute; inset: 0; width: 100%; height: 100%; }

.notice {
  position: absolute;
  top: 1rem;
  left: 1rem;
  display: grid;
  justify-items: start;
  gap: 0.7rem;
  max-width: min(26rem, 100% - 2rem);
  max-height: calc(100% - 2rem);
  overflow-y: auto;
  padding: 1.1rem 1.3rem 1.2rem;
  border-radius: var(--radius);
  background: #171d26ee;
  box-shadow: 0 8px 30px #0005;
}

.notice.on-right { right: 1rem; left: auto; }
.notice h2 { font-size: 1.5rem; line-height: 1.15; }
.notice.paused { grid-auto-flow: column; align-items: center; gap: 1.25rem; padding: 0.7rem 1rem; }

/* Over a hawk's view, the pause card keeps below the picture and the verdict, and "Go on" makes way. */
.viewing .notice.paused { top: auto; bottom: 0.3rem; padding-block: 0.3rem; }
.viewing:has(.paused) .veil button { align-self: end; }

/* On a small hillside, the welcome closes up to keep its buttons in view. */
@container game (max-width: 56rem) {
  .notice { top: 0.5rem; gap: 0.5rem; max-height: calc(100% - 1rem); padding: 0.7rem 0.8rem; }
  .notice h2 { font-size: 1.2rem; }
}

@container game (max-width: 64rem) {
  .notice:has(.warning, #best) { gap: 0.3rem; line-height: 1.2; }
}

.outcome-unseen { --tone: var(--safe); }
.outcome-second_look { --tone: var(--wary); }
.outcome-dive, .outcome-escape, .outcome-caught { --tone: var(--danger); }

/* A veil lies over the whole hillside. */
.veil {
  --margin: clamp(0.6rem, 2vw, 1.75rem);
  position: absolute;
  inset: 0;
  display: grid;
  grid-template-columns: minmax(0, min(52rem, 165cqh));
  place-content: safe center;
  padding: var(--margin);
  overflow: auto;
  background: #10141bdd;
}

@media (prefers-reduced-motion: no-preference) {
  .veil { animation: appear 0.35s ease-out; }
  .veil canvas { animation: focus-in 0.5s ease-out; }
}

@keyframes appear { from { opacity: 0; } }
@keyframes focus-in { from { scale: 0.55; } }

.game > aside { grid-area: side; display: flex; flex-direction: column; gap: 0.75rem; min-height: 0; }
.panel { padding: 0.55rem 0.6rem 0.5rem; border-radius: var(--radius); background: var(--panel); }

.panel > h2 {
  display: flex;
  align-items: baseline;
  justify-content: space-between;
  padding: 0 0.3rem 0.35rem;
  font-size: 1.1rem;
}

.panel > h2 small { font: 0.78rem var(--font-sans); }

dialog { background: var(--night); color: var(--ink); }
dialog.wide { width: min(50rem, 150dvh, 100% - 1.5rem); max-width: none; }

/* In a small or a large window that's wider than it's tall, the same layout is just scaled. */
@media (orientation: landscape) and ((max-width: 60rem) or (max-height: 36rem)) {
  :root { font-size: 70%; }
  .game { min-height: 28rem; max-width: 230dvh; }
  .game > aside { overflow-y: auto; }
}

@media (min-width: 105rem) and (min-height: 58rem) {
  :root { font-size: 118%; }
}

/* On a phone the page scrolls, and the button stays under the thumb. */
@media (max-width: 60rem) and (orientation: portrait) {
  .game {
    container: none;
    display: flex;
    flex-direction: column;
    gap: 0.5rem;
    height: auto;
    min-height: 100dvh;
    max-height: none;
    padding: 0.3rem 0.5rem 0;
  }

  .game > aside { flex: 1; gap: 0.5rem; }
  .stage { container-type: normal; }

  /* A hawk's view comes to the player, so that the page needn't scroll to it. */
  .stage.viewing { position: sticky; top: 0; z-index: 1; box-shadow: 0 0 0 0.5rem var(--night); }

  #hill { position: static; display: block; height: calc((100vw - 1rem) / 1.5); }
  .notice:not(.paused) { position: static; max-width: none; max-height: none; border-radius: 0; background: var(--panel); }

  /* If the page has to scroll to the welcome's button, it keeps the title in sight too. */
  .notice:not(.paused) { overflow: visible; }
  .notice .row button { scroll-margin-top: 24rem; }

  .notice.paused { left: 0.5rem; gap: 0.6rem; max-width: none; padding: 0.6rem; }
}

/* A narrow hill has no room to spare, so there the pause card hangs below the view. */
@media (max-width: 30rem) and (orientation: portrait) {
  .stage.viewing { overflow: visible; }
  .viewing :is(#hill, .veil) { border-radius: inherit; }
  .viewing .notice.paused { top: 100%; bottom: auto; }
}
