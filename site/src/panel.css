/* This keeps room for three lines, so that the panel doesn't jump as the story changes. */
.story { display: grid; align-items: center; min-height: 4.2em; margin: -.5rem 0; font: italic 1.1rem/1.4 var(--font-heading) }

.story.won { color: var(--bell) }

.tools > * { min-width: fit-content }

/* These two share a row of their own. */
.tools > .copy { width: 38% }
.tools > .primary { width: 56% }
