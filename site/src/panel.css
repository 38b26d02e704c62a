/* This keeps room for two lines, so that the buttons don't jump as the story changes. */
.story { min-height: 2.9em; margin: 0; font: italic 1.1rem/1.4 var(--font-heading) }

.story.won { color: var(--bell) }

.tools { display: grid; grid-auto-flow: column; gap: .5rem }
.tools > * { height: 2.6rem; padding-inline: .6rem }
