/* The layouts for windows that aren't wide. Each one's condition is written here and nowhere else.
   A window may meet several, and then the later ones win.

   A view's own sheet comes after this one, and would win a tie. So a rule for one of its parts also
   says where the part is, as in `aside .story`. */

/* MEDIUM. The list of mazes takes a row of its own, and the board shares the width evenly with the
   panel. */
@media (max-width: 56rem) {
  .top { flex-wrap: wrap }
  .top nav { order: 1; width: 100% }
  main { grid-template-columns: minmax(19rem, calc(100dvh - 9rem)) minmax(19rem, 26rem); gap: 1rem; padding-inline: 1rem }
}

/* NARROW. The title goes above the board, and the rest of the panel below it. */
@media (max-width: 42rem), (max-width: 56rem) and (orientation: portrait) {
  .top { gap: .25rem; padding: .4rem .75rem 0 }
  .top h1 { flex: 1; font-size: 1.1rem }
  .top nav { justify-content: space-between; gap: 2px; padding: .2rem 0 .6rem }
  .top nav .medal { font-size: .75rem }
  nav .medal[aria-current] { box-shadow: 0 0 0 2px var(--cord) }
  .settings { gap: 0 }
  .settings a { padding-inline: .4rem; font-size: .8125rem }
  .settings a svg { display: none }

  main { grid-template-columns: minmax(0, 38rem); align-content: start; gap: .75rem; padding: .75rem }
  .table { position: static }
  aside { display: contents }
  aside hgroup { order: -1 }
  aside h2 { font-size: 1.5rem }
  aside .lesson { margin-top: .2rem; font-size: .875rem; line-height: 1.35 }

  aside .gauges { justify-content: space-between; gap: 1rem }
  aside .gauges div { display: flex; align-items: baseline; gap: .5rem }
  aside .gauges b { font-size: 1.4rem }
  aside .timeline { order: 1 }
  aside .story { margin: -.75rem 0; font-size: 1rem }
  aside .verdict { min-height: 2.5em; margin-top: .1rem; font-size: .9375rem; line-height: 1.25 }
  aside .prompt { font-size: .8125rem }

  .buttons { gap: .25rem }
  .buttons > * { gap: .25rem; padding-inline: .25rem; font-size: .8125rem }
  .tools { gap: .35rem }
}

/* LARGE FONT. The window has room for so few words that parts which were side by side are stacked. */
@media (width < 20rem) {
  .top nav { flex-wrap: wrap; justify-content: start }
  aside .gauges div { display: block }
  aside .fields { grid-template-columns: minmax(0, 1fr) }
  dialog.help { width: calc(100vw - 1rem); padding-inline: .5rem }
  .help figure { grid-template-columns: 1fr }
}

/* SIDEWAYS. This is for a window that's wider than it's high, and narrow or low. The board stays
   put, and everything else scrolls in a column beside it. What's needed for each move comes first,
   and the lesson and the list of mazes come last. */
@media (min-width: 500px) and (orientation: landscape) and
  ((max-width: 42rem) or (height < 25rem) or ((max-width: 960px) and (max-height: 450px))) {
  .page {
    --board: min(100dvh - 1rem, max(100vw - 16.25rem, 35vw));
    --margin: max(0px, 50vw - 30rem);
    grid-template-rows: 1fr auto;
    padding-inline: calc(var(--margin) + var(--board) + .5rem) var(--margin);
  }

  .toasts { max-width: 14.5rem }
  .page:has(.refusal) { padding-left: var(--margin) }

  /* The fixed board is painted last, so a shadow would fall on the buttons beside it. */
  .table { position: fixed; inset: calc(50dvh - var(--board) / 2) auto auto calc(var(--margin) + .5rem); width: var(--board); box-shadow: none }

  /* A filter would fix the board to <main>, and not to the window. */
  main[inert] { filter: none }

  main { grid-template-columns: minmax(0, 1fr); align-content: start; gap: .375rem; padding: .5rem .75rem .75rem }
  aside, aside hgroup { display: contents }
  aside h2 { font-size: 1.25rem }
  aside .lesson { order: 1; margin-top: .2rem; font-size: .875rem; line-height: 1.35 }

  aside .gauges { justify-content: start; gap: 2rem }
  aside .gauges div { display: block }
  aside .gauges b { font-size: 1.4rem }
  aside .timeline { order: 0; grid-template-columns: 3.9rem 1fr; gap: 0 .6rem; padding: 1rem 1rem .35rem .5rem }
  aside .lane { height: 1.35rem }
  aside .track .chime, aside .lane .mark { max-width: min(8.5%, var(--bell-gap) * .96) }
  aside .lane .mark svg { width: 70%; height: 70% }
  aside .story { min-height: 3.75em; margin: 0; font-size: .9375rem; line-height: 1.25 }
  aside .verdict { min-height: 3.75em; margin-top: .1rem; font-size: .9375rem; line-height: 1.25 }
  aside .prompt { font-size: .8125rem }
  aside .fields { grid-template-columns: minmax(0, 1fr) }

  .buttons { gap: .25rem }
  .buttons > * { height: 2.3rem; gap: .25rem; padding-inline: .25rem; font-size: .75rem }
  .buttons > button { flex-direction: column; gap: 0; padding-block: 0 }

  /* Where the window is narrow too, the gate form's longest choice needs most of the row. */
  @media (max-width: 42rem) {
    aside form { gap: .25rem; padding: .4rem }
    form label { grid-template-columns: 2.4rem minmax(0, 1fr); gap: .25rem; font-size: .75rem; line-height: 1.1 }
    form select { padding-left: .3rem; font-size: .75rem }
  }

  .top { order: 1; flex-wrap: wrap; gap: .25rem; margin: 0 .75rem; padding: .4rem 0 0; border-top: 1px solid var(--line); border-bottom: 0 }
  .top h1 { flex: auto; font-size: 1rem }
  .top nav { order: 1; flex-wrap: wrap; justify-content: start; width: 100%; gap: .25rem; padding: .2rem 0 .75rem }
  .top nav .medal { flex: none; width: 1.8rem; height: 1.8rem; font-size: .75rem }
  nav .medal[aria-current] { box-shadow: 0 0 0 2px var(--cord) }
}
