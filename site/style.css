@import "stet/look";

@palette { color: #e0a43a; gray: warm }

:root {
  --font-heading: "Iowan Old Style", "Palatino Linotype", Palatino, Georgia, serif;
  --night: #17110f;
  --parchment: #f3e6cb;
  --faint: #b9a68b;
  --line: #3d2f28;
  --cord: #d42a24;
  --bell: #f6d58a;
  background: var(--night);
}

h1, h2, h3 { font-family: var(--font-heading); letter-spacing: 0 }

/* Each color of gate has a paint, a deep shade for the floor, and a bright one for the dark. */
.gold { --paint: #f2ac0d; --deep: #946100; --bright: #ffc943 }
.jade { --paint: #1fb583; --deep: #08694a; --bright: #55dcae }
.azure { --paint: #3f9bf2; --deep: #15569c; --bright: #7cbcff }
.violet { --paint: #b673ee; --deep: #6a2da0; --bright: #d3a4fb }

.page {
  min-height: 100dvh;
  display: grid;
  grid-template: auto 1fr / minmax(0, 1fr);
  background: radial-gradient(ellipse at 38% 55%, #38231b, var(--night) 70%);
  color: var(--parchment);
  outline: none;
}

.top {
  display: flex;
  align-items: center;
  gap: .5rem 1.5rem;
  padding: .75rem 1.5rem;
  border-bottom: 1px solid var(--line);
}

.top h1 { flex: none; margin: 0 auto 0 0; font-size: 1.3rem; font-weight: 500 }

.settings { display: flex; flex: none; gap: .25rem }
.settings [aria-current] { box-shadow: inset 0 0 0 2px var(--cord) }

/* In forced colors, the look gives a pressed button the theme's own pair of colors. */
@media (forced-colors: none) {
  .settings [aria-pressed=true]:not(:hover) { background: none }
}

main {
  display: grid;
  grid-template-columns: minmax(0, clamp(19rem, 100dvh - 7rem, 56rem)) minmax(20rem, 26rem);
  gap: 2.5rem;
  place-content: center;
  align-items: center;
  padding: 1.25rem 1.5rem;
}

main[inert] { opacity: .15; filter: blur(6px) }
.building { position: fixed; inset: 45% 0 auto; text-align: center; font: italic 1.6rem var(--font-heading) }

/* The panel can be any length, so the board stays in view while the panel scrolls beside it. */
.table { position: sticky; inset-block: 1.25rem; border-radius: 2%; box-shadow: 0 1.5rem 4rem #000a }

aside { display: grid; gap: 1.1rem }
aside h2 { font-size: 2.1rem; font-weight: 500; line-height: 1.1 }
/* A player's title keeps its spaces, and may be one long word. */
aside h2 { margin: 0; white-space: pre-wrap; overflow-wrap: anywhere }
aside .lesson { margin: .6rem 0 0; color: var(--faint); font-size: 1rem; line-height: 1.5 }

main.refusal { grid-template-columns: minmax(0, 30rem); gap: 1rem; align-content: center; justify-items: center; text-align: center }
.refusal h2 { margin: 0; font-size: 1.7rem; font-weight: 500 }
.refusal p { margin: 0; color: var(--faint) }

dl.keys { display: grid; grid-template-columns: repeat(auto-fill, minmax(min(13rem, 100%), 1fr)); gap: 0 2rem }

/* Here the list of mazes takes a row of its own, in picker.css, and the board shares the width
   evenly with the panel. */
@media (max-width: 56rem) {
  .top { flex-wrap: wrap }
  main { grid-template-columns: minmax(19rem, calc(100dvh - 9rem)) minmax(19rem, 26rem); gap: 1rem; padding-inline: 1rem }
}

/* On a narrow screen the title goes above the board, and the rest of the panel below it. */
@media (max-width: 42rem), (max-width: 56rem) and (orientation: portrait) {
  .top { gap: .25rem; padding: .4rem .75rem 0 }
  .top h1 { flex: 1; font-size: 1.1rem }
  .settings { gap: 0 }
  .settings a { padding-inline: .4rem; font-size: .8125rem }
  .settings a svg { display: none }
  main { grid-template-columns: minmax(0, 38rem); align-content: start; gap: .75rem; padding: .75rem }
  .table { position: static }
  aside { display: contents }
  aside hgroup { order: -1 }
  aside h2 { font-size: 1.5rem }
  aside .lesson { margin-top: .2rem; font-size: .875rem; line-height: 1.35 }
  aside .timeline { order: 1 }
}

/* On a phone held sideways, or in a window that's as narrow or as low, the board stays put, and
   everything else scrolls in a column beside it. What's needed for each move comes first, and the
   lesson and the list of mazes come last. */
@media (min-width: 500px) and (orientation: landscape) and
  ((max-width: 42rem) or (height < 25rem) or ((max-width: 960px) and (max-height: 450px))) {
  .page {
    --board: min(100dvh - 1rem, max(100vw - 16.25rem, 35vw));
    --margin: max(0px, 50vw - 30rem);
    grid-template-rows: 1fr auto;
    padding-inline: calc(var(--margin) + var(--board) + .5rem) var(--margin);
  }

  .toasts { max-width: 14.5rem }
  .page:has(.refusal) { padding-left: var(--margin) }

  /* The fixed board is painted last, so a shadow would fall on the buttons beside it. */
  .table { position: fixed; inset: calc(50dvh - var(--board) / 2) auto auto calc(var(--margin) + .5rem); width: var(--board); box-shadow: none }

  /* A filter would fix the board to <main>, and not to the window. */
  main[inert] { filter: none }

  main { grid-template-columns: minmax(0, 1fr); align-content: start; gap: .375rem; padding: .5rem .75rem .75rem }
  aside, aside hgroup { display: contents }
  aside h2 { font-size: 1.25rem }
  aside .timeline { order: 0 }
  aside .lesson { order: 1; margin-top: .2rem; font-size: .875rem; line-height: 1.35 }

  .top { order: 1; flex-wrap: wrap; gap: .25rem; margin: 0 .75rem; padding: .4rem 0 0; border-top: 1px solid var(--line); border-bottom: 0 }
  .top h1 { flex: auto; font-size: 1rem }
}

@media (prefers-reduced-motion: reduce) {
  *, *::before, *::after { animation-duration: 0s !important; transition-duration: 0s !important }
}
