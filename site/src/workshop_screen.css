.workshop { align-content: start; align-items: start }
.workshop aside { gap: .75rem }

/* These keep room for two lines, so that nothing jumps under the hand as they change. */
.verdict { min-height: 2.8em; margin: .4rem 0 0; color: var(--parchment); font: italic 1.1rem/1.4 var(--font-heading) }
.prompt { min-height: 2.7em; margin: 0; color: var(--faint); font-size: .875rem; line-height: 1.35 }

.verdict.good { color: var(--bell) }
.prompt.refused { color: #ff9d88 }

.buttons { display: flex; flex-wrap: wrap; gap: .5rem }
.buttons > * { flex: auto; min-width: 0; height: 2.6rem; padding-inline: .6rem }

@media (forced-colors: none) {
  .buttons [aria-pressed=true] { background: var(--parchment); color: var(--night) }
}

.fields { display: grid; grid-template-columns: minmax(0, 1fr) auto; align-items: start; gap: .5rem }
.fields small { color: var(--faint) }
.fields input { width: 100%; min-width: 0 }

#link { width: 100%; font-family: monospace; word-break: break-all }

/* A phone with a large font. */
@media (width < 20rem) {
  .fields { grid-template-columns: minmax(0, 1fr) }
}

/* A phone held either way, as in style.css. */
@media (max-width: 42rem), (max-width: 56rem) and (orientation: portrait),
  (min-width: 500px) and (orientation: landscape) and
  ((max-width: 42rem) or (height < 25rem) or ((max-width: 960px) and (max-height: 450px))) {
  .verdict { margin-top: .1rem; font-size: .9375rem; line-height: 1.25; min-height: 2.5em }
  .prompt { font-size: .8125rem }
  .buttons { gap: .25rem }
  .buttons > * { gap: .25rem; padding-inline: .25rem; font-size: .8125rem }
}

@media (min-width: 500px) and (orientation: landscape) and
  ((max-width: 42rem) or (height < 25rem) or ((max-width: 960px) and (max-height: 450px))) {
  .verdict { min-height: 3.75em }
  .buttons > * { flex-direction: column; height: 2.3rem; gap: 0; padding-block: 0; font-size: .75rem }
  .fields { grid-template-columns: minmax(0, 1fr) }
}
