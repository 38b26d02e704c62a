/* What the screens share, as it is in a wide window. */

.page {
  min-height: 100dvh;
  display: grid;
  grid-template: auto 1fr / minmax(0, 1fr);
  background: radial-gradient(ellipse at 38% 55%, #38231b, var(--night) 70%);
  color: var(--parchment);
  outline: none;
}

.top {
  display: flex;
  align-items: center;
  gap: .5rem 1.5rem;
  padding: .75rem 1.5rem;
  border-bottom: 1px solid var(--line);
}

.top h1 { flex: none; margin: 0 auto 0 0; font-size: 1.3rem; font-weight: 500 }

.settings { display: flex; flex: none; gap: .25rem }
.settings [aria-current] { box-shadow: inset 0 0 0 2px var(--cord) }

/* In forced colors, the look gives a pressed button the theme's own pair of colors. */
@media (forced-colors: none) {
  .settings [aria-pressed=true]:not(:hover) { background: none }
}

main {
  display: grid;
  grid-template-columns: minmax(0, clamp(19rem, 100dvh - 7rem, 56rem)) minmax(20rem, 26rem);
  gap: 2.5rem;
  place-content: center;
  align-items: center;
  padding: 1.25rem 1.5rem;
}

main[inert] { opacity: .15; filter: blur(6px) }
.building { position: fixed; inset: 45% 0 auto; text-align: center; font: italic 1.6rem var(--font-heading) }

/* The panel can be any length, so the board stays in view while the panel scrolls beside it. */
.table { position: sticky; inset-block: 1.25rem; border-radius: 2%; box-shadow: 0 1.5rem 4rem #000a }

/* The board that lies on the table, in the game or in the workshop. */
.table [role=application] { cursor: pointer; user-select: none; -webkit-tap-highlight-color: transparent }
.table [role=application]:focus { outline: none }
.table [role=application]:focus-visible { outline: 2px solid #f3e6cb55; outline-offset: 4px; border-radius: 2% }

aside { display: grid; gap: 1.1rem }
aside h2 { font-size: 2.1rem; font-weight: 500; line-height: 1.1 }
/* A player's title keeps its spaces, and may be one long word. */
aside h2 { margin: 0; white-space: pre-wrap; overflow-wrap: anywhere }
aside .lesson { margin: .6rem 0 0; color: var(--faint); font-size: 1rem; line-height: 1.5 }

.buttons { display: flex; flex-wrap: wrap; gap: .5rem }
.buttons > * { flex: auto; min-width: 0; height: 2.6rem; padding-inline: .6rem }

main.refusal { grid-template-columns: minmax(0, 30rem); gap: 1rem; align-content: center; justify-items: center; text-align: center }
.refusal h2 { margin: 0; font-size: 1.7rem; font-weight: 500 }
.refusal p { margin: 0; color: var(--faint) }

dl.keys { display: grid; grid-template-columns: repeat(auto-fill, minmax(min(13rem, 100%), 1fr)); gap: 0 2rem }
