.gauges { display: flex; gap: 2.5rem; margin: 0 }
.gauges dt { color: var(--faint); font-size: .75rem; letter-spacing: .08em; text-transform: uppercase }
.gauges dd { margin: 0; color: var(--faint); font-variant-numeric: lining-nums tabular-nums }
.gauges b { color: var(--parchment); font: 500 2rem/1.15 var(--font-heading); font-variant-numeric: inherit }
.gauges .spent b { color: #ff7d6b }

.timeline {
  display: grid;
  grid-template-columns: 4.4rem 1fr;
  align-items: center;
  gap: .15rem .6rem;
  padding: 1.5rem 1.5rem .75rem 1rem;
  border: 1px solid var(--line);
  border-radius: .75rem;
  background: #0004;
}

.name { display: flex; align-items: center; gap: .4rem; font-size: .875rem; font-variant-numeric: tabular-nums }
.color { text-transform: capitalize }

.track, .lane { position: relative; height: 1.6rem }
.track { height: 2.25rem }
.track > *, .lane > *, .track::before, .lane::before { position: absolute; top: 50%; translate: 0 -50% }
.track::before, .lane::before { content: ""; width: 100%; border-top: 2px dotted #5c4a3f }

.track .chime { top: -.55rem; width: .9rem; height: .9rem; translate: -50% 0; color: #8b7763 }
.track .chime.rung { color: var(--bell); fill: var(--bell) }
.laid { height: .4rem; border-radius: .2rem; background: var(--cord) }
.to-come { opacity: .35 }

/* The slider only spans the cord that's laid. It overhangs by half a thumb at each end, so that the
   thumb's middle lines up with the lanes. */
.reach input {
  appearance: none;
  display: block;
  width: calc(100% + 1.4rem);
  min-width: 0;
  max-width: none;
  height: 2.25rem;
  margin: 0 -.7rem;
  padding: 0;
  background: none;
  cursor: ew-resize;
}

.reach input::-webkit-slider-runnable-track { height: auto; background: none }
.reach input::-moz-range-track { background: none }

/* The look fills a thumb with an inset shadow, which would hide its background. */
.reach input::-webkit-slider-thumb {
  appearance: none;
  width: 1.4rem;
  height: 1.4rem;
  margin: 0;
  border: 3px solid var(--parchment);
  border-radius: 50%;
  background: var(--cord);
  box-shadow: none;
}

.reach input::-moz-range-thumb {
  box-sizing: border-box;
  width: 1.4rem;
  height: 1.4rem;
  border: 3px solid var(--parchment);
  border-radius: 50%;
  background: var(--cord);
  box-shadow: none;
}

.jam { min-width: .4rem; height: .4rem; border-radius: .2rem; background: var(--paint) }

.lane .mark {
  display: grid;
  place-items: center;
  width: 1.15rem;
  height: 1.15rem;
  translate: -50% -50%;
  border-radius: 50%;
  background: var(--night);
  color: var(--bright);
  z-index: 1;
}

.mark :global(svg) { width: .85rem; height: .85rem; stroke-width: 2.75 }
.lane .mark.stuck { background: var(--paint); color: var(--night) }
.stuck :global(svg) { width: .72rem; height: .72rem }

/* A made maze may have as many as 20 bells, which shrink to keep apart. */
.track .chime, .lane .mark { max-width: calc(var(--bell-gap) * .96); height: auto; aspect-ratio: 1 }
.lane .mark :global(svg) { position: absolute; max-width: 75%; max-height: 75% }

.now { height: 110%; border-left: 1px solid #f3e6cb66 }

/* A theme takes away any background but its own, and leaves an icon's colors alone. */
@media (forced-colors: active) {
  .laid, .jam { background: CanvasText }
  .track .chime, .track .chime.rung { color: CanvasText }
  .track .chime.rung, .name :global(.emblem) { fill: CanvasText }
}
