@import "stet/look";
@palette { color: #d9a84e; gray: warm }

:root {
  --font-sans: "Iowan Old Style", "Palatino Linotype", Palatino, Georgia, serif;
  --gold: #e9c882;
}

html, body { margin: 0; height: 100%; overflow: hidden; background: #0d0709; }
canvas { position: fixed; inset: 0; width: 100%; height: 100%; touch-action: none; cursor: crosshair; }
main > [role=alert] { position: fixed; inset: 40% 0 auto; text-align: center; }

/* The keys are explained once the stage has the keyboard's focus. */
canvas:focus-visible { outline: 2px solid var(--gold); outline-offset: -2px; }
#keys { position: fixed; inset: 0.4rem 0 auto; margin: 0; text-align: center; font-style: italic; color: var(--gold); text-shadow: 0 0 0.3rem black; pointer-events: none; }
canvas:not(:focus-visible) + #keys { display: none; }

/* Only a tall window has room for the title, above the stage. */
h1 { position: fixed; inset: 9vh 0 auto; margin: 0; text-align: center; font: italic 2.2rem var(--font-sans); color: var(--gold); opacity: 0; pointer-events: none; }
@media (max-aspect-ratio: 2 / 3) { h1 { opacity: 1; } }

/* The controls lie along the front of the stage, and leave the pointer to the canvas around them. */
footer {
  position: fixed;
  inset: auto 0 0;
  display: grid;
  grid-template: "hint hint hint" "wind tools figures" / 1fr auto 1fr;
  align-items: center;
  gap: 0.35rem 1.25rem;
  padding: 0 1.5rem 0.7rem;
  color: var(--gold);
  pointer-events: none;
  user-select: none;
}

footer p { margin: 0; }
footer :is(button, label) { pointer-events: auto; }
.wind { grid-area: wind; display: flex; align-items: center; gap: 0.75rem; max-width: 14rem; color: inherit; }
footer .figures { grid-area: figures; display: grid; text-align: right; margin-block: -0.25rem; font-size: 0.8rem; line-height: 1.1; font-variant-numeric: lining-nums tabular-nums; }
.hint { grid-area: hint; text-align: center; font-size: 1rem; font-style: italic; text-shadow: 0 0 0.15rem black, 0 0 0.3rem black; }
.tools { grid-area: tools; display: flex; flex-wrap: wrap; justify-content: center; gap: 0.4rem; }
.needle { width: 1em; height: 1em; fill: none; stroke: currentColor; stroke-width: 2; stroke-linecap: round; stroke-linejoin: round; }

/* A narrower window has the figures on a line of their own, whose length mustn't widen a column. */
@media (30rem <= width <= 45rem), (30rem <= width <= 68rem) and (min-height: 32rem) {
  footer { grid-template: "hint hint" "wind tools" "figures figures" / minmax(0, 14rem) auto; justify-content: center; }
  footer .figures { display: flex; margin: 0; justify-content: center; column-gap: 0.3em; contain: inline-size; }
  .spool { margin-left: 1em; }
}

/* Beside the wind, the figures wrap before they squeeze its slider. */
@media (max-width: 50rem) and (min-height: 32rem), (width < 30rem) {
  footer { grid-template: "hint hint" "tools tools" "wind figures" / minmax(6rem, 1fr) auto; gap: 0.6rem; padding-inline: 0.75rem; }
  footer .figures { display: grid; contain: none; }
}

/* An upright phone has no room for five tools with their icons. */
@media (width < 27rem) {
  .tools .segmented { flex-basis: 100%; justify-content: space-around; }
  .segmented svg { display: none; }
  footer .segmented button { padding-inline: 0.6rem; }
}

/* A phone on its side has room for only small controls. */
@media (max-height: 32rem) {
  :root { --font-size: 11px; --spacing: 2.6px; }
  footer { gap: 0 0.5rem; padding: 0 0.5rem 0.2rem; }
  .hint { font-size: 0.75rem; }
  footer .figures { margin: 0; font-size: 0.62rem; white-space: nowrap; }
}

/* On a small one, the icons and the gaps give up their room to the wind's slider. */
@media (max-height: 32rem) and (max-width: 40rem) {
  footer, .wind { column-gap: 0.25rem; }
  .tools { gap: 0; }
  .tools svg { display: none; }
  footer .tools button { padding-inline: 0.35rem; }
}
