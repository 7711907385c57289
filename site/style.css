/* The colors and the page's frame. Each view's own styles are beside it, in src/views. */
@import "stet/look";

@palette { color: #e2a857; gray: cool }

:root {
  --font-heading: "Iowan Old Style", "Palatino Linotype", Palatino, Georgia, "Liberation Serif", serif;
  --font-size: 0.94rem;
  --radius: 12px;
  --night: #171d26;
  --panel: #212936;
  --rule: #354052;
  --ink: #f1ece2;
  --faint: #a7b1c1;
  --gold: #e9b872;
  --snow: #f6f8fb;
  --frost: #58aef5;
  --fur: #93683c;
  --safe: #93d0a6;
  --wary: #f0c75e;
  --danger: #ff8b6b;
  background: var(--night);
}

body { background: var(--night); color: var(--ink); }
h1, h2, h3, p { margin: 0; }
h1, h2, h3 { font-family: var(--font-heading); font-weight: 600; letter-spacing: 0; }
small { color: var(--faint); }
button:not(.primary, .ghost, .plain, .link) { background: var(--rule); }
button:not(.primary, .ghost, .plain, .link):hover { background: #44516a; }
dialog { background: var(--night); color: var(--ink); }

/* A verdict has the same color wherever it's shown. */
.outcome-unseen { --tone: var(--safe); }
.outcome-second_look { --tone: var(--wary); }
.outcome-dive, .outcome-escape, .outcome-caught { --tone: var(--danger); }

/* The game fills the window, with the hill as large as its shape allows. */
.game {
  container: game / inline-size;
  display: grid;
  grid-template:
    "top top" auto
    "stage side" minmax(0, 1fr)
    "molt side" auto / minmax(0, 1fr) 23rem;
  gap: 0.75rem;
  height: 100dvh;
  min-height: 37rem;
  max-width: min(110rem, 200dvh);
  max-height: 70vw;
  margin: auto;
  padding: 0.6rem 1rem 1rem;
  background: var(--night);
  color: var(--ink);
}

.game > aside { grid-area: side; display: flex; flex-direction: column; gap: 0.75rem; min-height: 0; }

/* The forecast, the daily round and the diary are each a panel. */
.panel { padding: 0.55rem 0.6rem 0.5rem; border-radius: var(--radius); background: var(--panel); }

.panel > h2 {
  display: flex;
  align-items: baseline;
  justify-content: space-between;
  padding: 0 0.3rem 0.35rem;
  font-size: 1.1rem;
}

.panel > h2 small { font: 0.78rem var(--font-sans); }

/* In a small or a large window that's wider than it's tall, the same layout is just scaled. */
@media (orientation: landscape) and ((max-width: 60rem) or (max-height: 36rem)) {
  :root { font-size: 70%; }
  .game { min-height: 28rem; max-width: 230dvh; }
  .game > aside { overflow-y: auto; }
}

@media (min-width: 105rem) and (min-height: 58rem) {
  :root { font-size: 118%; }
}

/* On a phone the page scrolls, and the button stays under the thumb. */
@media (max-width: 60rem) and (orientation: portrait) {
  .game {
    container: none;
    display: flex;
    flex-direction: column;
    gap: 0.5rem;
    height: auto;
    min-height: 100dvh;
    max-height: none;
    padding: 0.3rem 0.5rem 0;
  }

  .game > aside { flex: 1; gap: 0.5rem; }
}
