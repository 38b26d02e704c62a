.workshop { align-content: start; align-items: start }
.workshop aside { gap: .75rem }

/* These keep room for two lines, so that nothing jumps under the hand as they change. */
.verdict { min-height: 2.8em; margin: .4rem 0 0; font: italic 1.1rem/1.4 var(--font-heading) }
.prompt { min-height: 2.7em; margin: 0; color: var(--faint); font-size: .875rem; line-height: 1.35 }

.verdict.good { color: var(--bell) }
.prompt.refused { color: #ff9d88 }

.buttons { display: flex; gap: .5rem }
.buttons > * { flex: auto; min-width: 0; height: 2.6rem; padding-inline: .6rem }
.buttons [aria-pressed=true] { background: var(--parchment); color: var(--night) }

.fields { display: grid; grid-template-columns: minmax(0, 1fr) auto; gap: .5rem }
.fields input { width: 100%; min-width: 0 }

.copied { margin: 0; color: var(--bell); font-size: .875rem }
#link { width: 100%; font-family: monospace; word-break: break-all }
