@import "stet/look";

@palette { color: #e9b35f; gray: cool }

:root {
  --font-heading: "Iowan Old Style", "Palatino Linotype", Palatino, Georgia, serif;
  --font-size: 1rem;
  --night: #07080f;
  --gold: #ffd98a;
  --five: #ff7d9c;
  --seven: #5fe0e6;
  --chalk: #8cf07a;
}

html, body, main { background: var(--night) }

/* On a phone, everything is in one column, with the dish near the top. */
main {
  display: grid;
  gap: 0.9rem;
  max-width: clamp(20rem, 100dvh - 12rem, 44rem);
  margin: 0 auto;
  padding: 0.9rem 1rem 2rem;
}

:where(h1, h2, h3, p, dl) { margin: 0 }
h1, h2, h3 { font-family: var(--font-heading); font-weight: 500 }
h1 { font-size: 1.3rem; line-height: 1.1 }
h1 em { color: var(--five) }

h2 { margin-top: 0.3rem; color: var(--gold); font-size: 1.05rem }

h2 small, .tally dt {
  color: var(--muted-foreground);
  font: 600 0.72rem var(--font-sans);
  letter-spacing: 0.1em;
  text-transform: uppercase;
}

h2 small { margin-right: 0.3rem }

main > header { position: relative }

.stars { position: absolute; right: 0; bottom: 0; color: #2d3142; font-size: 1.4rem; line-height: 1.1 }
.stars span { display: inline-block }
.stars .earned { color: var(--gold); text-shadow: 0 0 0.6em rgb(255 190 90 / 0.6) }

@media (prefers-reduced-motion: no-preference) {
  .stars .earned { animation: earn 500ms ease-out backwards }
}

@keyframes earn {
  from { opacity: 0; scale: 2.4 }
}

.toasts { --toasts-inset: auto auto 1rem 1rem }

.panel { display: grid; gap: 0.9rem; align-content: start }
.panel > [role=status] { min-height: 4.5em; line-height: 1.5 }

.tally {
  display: grid;
  grid-template-columns: repeat(3, 1fr);
  padding-block: 0.6rem;
  border-block: 1px solid var(--border);
}

.tally dd { margin: 0; font: 1.7rem/1.2 var(--font-heading); font-variant-numeric: lining-nums }
.tally small { color: var(--muted-foreground); font-size: 1rem }

.actions { display: flex; gap: 0.5rem }
.actions button { flex: auto; min-height: 2.75rem }
.actions button:not(.primary) { border: 1px solid #2d3142; background: #131626 }
.actions button:not(.primary, :disabled):hover { background: #1d2138 }
.panel .actions button[aria-pressed=true] { border-color: var(--chalk); background: var(--chalk); color: var(--night) }

/* The chalk's four buttons share one row, and lose their icons where that's too narrow. */
.tools { container-type: inline-size; gap: 0.35rem }
.tools button { gap: 0.3rem; padding-inline: 0 }

@container (width < 20rem) {
  .tools svg { display: none }
}

.aside { display: grid; gap: 0.6rem; margin-top: 0.6rem }
.aside h3 { font-size: 1.15rem }
.aside p { color: var(--muted-foreground); font-size: 0.88rem }

.legend { display: flex; justify-content: space-around; text-align: center }
.legend figure { margin: 0; font-size: 0.8rem }
.legend svg { display: block; width: 4.2rem; margin: 0 auto 0.2rem }
.legend line { stroke: currentColor; stroke-width: 2 }
.legend circle { fill: currentColor }
.legend text { fill: var(--night); font-size: 15px; font-weight: 700; text-anchor: middle }

/* Beside a mouse, this stays, since its going would move the dishes from under a click. */
@media (pointer: coarse) {
  main:not(:has(canvas:focus-visible)) .keys { display: none }
}

.six { color: #aab2c5 }
.gold { color: var(--gold) }
.five { color: var(--five) }
.seven { color: var(--seven) }
.chalk { color: var(--chalk) }

.flaws { display: flex; flex-wrap: wrap; gap: 0.35rem }
.flaws button { padding-inline: 0.45rem; font-size: 0.82rem; border: 1px solid var(--border); background: none }
.flaws .missed { border-style: dashed; color: var(--muted-foreground) }
.flaws [aria-pressed=true] { border-color: var(--gold); color: var(--gold) }

.shelf { display: grid; grid-template-columns: repeat(8, 1fr) }
.shelf button { display: grid; gap: 0.15rem; justify-items: center; padding: 0.2rem 0 }
.shelf .gold { font-size: 0.72rem; line-height: 1 }
.shelf .unearned { color: #2d3142 }

.shelf b {
  position: relative;
  display: grid;
  place-items: center;
  width: 2rem;
  height: 2rem;
  border: 1px solid #3b3f52;
  border-radius: 50%;
  font: 1rem var(--font-heading);
}

.shelf .dot {
  position: absolute;
  inset: -0.2rem -0.2rem auto auto;
  width: 0.8rem;
  height: 0.8rem;
  border: 2px solid var(--night);
  border-radius: 50%;
  background: var(--chalk);
}

.shelf button:hover b { border-color: var(--gold) }
.shelf [aria-current=true] b { border-color: var(--gold); background: var(--gold); color: var(--night) }

nav footer { display: flex; align-items: center; margin-top: 0.4rem }
nav footer p { flex: auto; color: var(--muted-foreground); font-size: 0.85rem }
nav footer b { color: var(--foreground) }

/* A finger that drags moves the light, and two fingers can still zoom in. */
canvas {
  width: calc(100% + 1.5rem);
  max-width: none;
  margin-inline: -0.75rem;
  aspect-ratio: 1;
  border-radius: 50%;
  box-shadow: 0 0 7rem rgb(70 90 170 / 0.16);
  touch-action: pinch-zoom;
  user-select: none;
  -webkit-tap-highlight-color: transparent;
}

canvas.chalking { box-shadow: 0 0 3rem rgb(140 240 122 / 0.2); cursor: crosshair }

/* On a wide screen, the dish fills the height, and the rest is beside it. */
@media (min-aspect-ratio: 6/5) and (min-width: 36rem) {
  main {
    --panel: clamp(17rem, 28vw, 23rem);
    --gutter: clamp(1.25rem, 4vw, 4rem);
    --dish: min(100dvh - 2rem, 100vw - var(--panel) - var(--gutter) - 4rem);

    grid-template: auto 1fr auto / var(--dish) var(--panel);
    gap: 1.1rem var(--gutter);
    justify-content: center;
    max-width: none;
    min-height: 100dvh;
    padding: 1rem;
  }

  main > header { padding-top: max(0rem, 50dvh - 28.5rem) }
  main > nav { padding-bottom: max(0rem, 50dvh - 28.5rem) }

  canvas {
    position: sticky;
    top: calc(50dvh - var(--dish) / 2);
    grid-area: 1 / 1 / 4;
    width: 100%;
    margin: 0;
  }
}

@media (min-aspect-ratio: 6/5) and (min-height: 56rem) {
  h1 { font-size: 2.2rem }
  h2 { margin-top: 1.4rem; font-size: 1.5rem }
  h2 small { display: block }
  .stars { font-size: 2rem }
}
