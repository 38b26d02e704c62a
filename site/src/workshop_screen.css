.workshop { align-content: start; align-items: start }
.workshop aside { gap: .75rem }

/* These keep room for two lines, so that nothing jumps under the hand as they change. */
.verdict { min-height: 2.8em; margin: .4rem 0 0; color: var(--parchment); font: italic 1.1rem/1.4 var(--font-heading) }
.prompt { min-height: 2.7em; margin: 0; color: var(--faint); font-size: .875rem; line-height: 1.35 }

.verdict.good { color: var(--bell) }
.prompt.refused { color: #ff9d88 }

@media (forced-colors: none) {
  .buttons [aria-pressed=true] { background: var(--parchment); color: var(--night) }
}

.fields { display: grid; grid-template-columns: minmax(0, 1fr) auto; align-items: start; gap: .5rem }
.fields small { color: var(--faint) }
.fields input { width: 100%; min-width: 0 }

#link { width: 100%; font-family: monospace; word-break: break-all }
