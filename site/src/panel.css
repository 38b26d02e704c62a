/* This keeps room for three lines, so that the panel doesn't jump as the story changes. */
.story { display: grid; align-items: center; min-height: 4.2em; margin: -.5rem 0; font: italic 1.1rem/1.4 var(--font-heading) }

.story.won { color: var(--bell) }

.tools { display: flex; flex-wrap: wrap; gap: .5rem }
.tools > * { flex: auto; min-width: fit-content; height: 2.6rem; padding-inline: .6rem }

/* These two share a row of their own. */
.tools > .copy { width: 38% }
.tools > .primary { width: 56% }

@media (max-width: 42rem), (max-width: 56rem) and (orientation: portrait) {
  .story { margin: -.75rem 0; font-size: 1rem }
  .tools { gap: .35rem }
  .tools > * { gap: .25rem; padding-inline: .25rem; font-size: .8125rem }
}

/* A phone held sideways, as in style.css. */
@media (min-width: 500px) and (orientation: landscape) and
  ((max-width: 42rem) or (height < 25rem) or ((max-width: 960px) and (max-height: 450px))) {
  .story { min-height: 3.75em; margin: 0; font-size: .9375rem; line-height: 1.25 }
  .tools { gap: .25rem }
  .tools > * { height: 2.3rem; gap: .25rem; padding-inline: .25rem; font-size: .75rem }
  .tools > button { flex-direction: column; gap: 0; padding-block: 0 }
}
