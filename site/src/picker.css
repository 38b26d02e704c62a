nav { display: flex; align-items: center; gap: .4rem; min-width: 0 }

.medal {
  display: grid;
  place-items: center;
  flex: none;
  width: 2rem;
  height: 2rem;
  border: 1px solid #5c4a3f;
  border-radius: 1rem;
  color: var(--faint);
  font-size: .875rem;
  font-weight: 600;
  text-decoration: none;
  transition: background-color .4s, color .4s;
}

/* The medals shrink a little, so that the buttons beside them can stay in the top row. */
nav .medal { flex: 0 1 auto; min-width: 0; height: auto; aspect-ratio: 1 }

.medal:hover { border-color: var(--parchment); color: var(--parchment) }
.medal[aria-current] { box-shadow: 0 0 0 2px var(--night), 0 0 0 4px var(--cord); color: var(--parchment) }
.medal.solved { border-color: #b4552d; background: #a04622; color: #fff }
.medal.unaided { border-color: var(--bell); background: var(--bell); color: var(--night) }

.shelf { padding-top: .75rem; border-top: 1px solid var(--line) }
.shelf h3 { margin: 0 0 .25rem; font-size: 1.2rem; font-weight: 500 }
.shelf p { margin: 0; color: var(--faint); font-size: .875rem }
.shelf ul, .shelf li { margin: 0; padding: 0; list-style: none }
.shelf a { display: flex; flex-wrap: wrap; align-items: center; gap: 0 .6rem; padding: .3rem 0; color: inherit; text-decoration: none }
.shelf a:hover bdi { text-decoration: underline }
.shelf bdi { flex: 1 6rem; min-width: 0; white-space: pre-wrap; overflow-wrap: anywhere }
.shelf small { flex: none; margin-left: auto; color: var(--faint) }

/* A theme has too few colors, so a medal is a thick ring, and a gold one a full disc. */
@media (forced-colors: active) {
  .medal, .medal:is(:hover, [aria-current], .solved) {
    forced-color-adjust: none;
    border-color: LinkText;
    outline-color: CanvasText;
    background: Canvas;
    color: LinkText;
  }

  /* With `nav`, this outranks the ring in layouts.css. */
  nav .medal[aria-current] { box-shadow: 0 0 0 2px Canvas, 0 0 0 4px Highlight }
  .medal.solved { place-content: center; border: 4px solid }
  .medal.unaided { border-color: LinkText; background: LinkText; color: Canvas }
}
