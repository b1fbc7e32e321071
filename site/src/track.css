.track { --stop: 1.5rem; display: grid; grid-template-columns: repeat(6, minmax(0, 1fr)); margin: .5rem 0 0; padding: 0; list-style: none; overflow-wrap: normal }
li { position: relative; display: grid; justify-items: center; align-content: start; margin: 0; line-height: 1.35; text-align: center }
small { color: var(--muted-foreground); font-size: .9em }

.stop { display: grid; place-items: center; width: var(--stop); height: var(--stop); margin-bottom: .4rem; border: 2px dashed var(--stage); border-radius: 50% }
.reached .stop { border-style: solid; background: var(--stage); color: var(--card) }
.stop > :global(svg) { width: .9rem; height: .9rem; stroke-width: 3 }

/* A leg runs from this milestone's stop to the next one's. */
.leg { position: absolute; top: calc(var(--stop) / 2 - 3px); left: calc(50% + var(--stop) / 2 + 4px); width: calc(100% - var(--stop) - 8px); height: 6px; border-radius: 3px; background: color-mix(in srgb, var(--stage) 22%, transparent) }
.done { display: block; height: 100%; border-radius: inherit; background: var(--stage) }
.pin { position: absolute; z-index: 1; top: 50%; width: .95rem; height: .95rem; border-radius: 50%; background: var(--here); outline: 3px solid var(--card); translate: -50% -50% }

/* "Accepted" has to fit a sixth of a phone, so the track takes some of its card's padding, and its
   words shrink with the screen. */
@media (width < 30rem) {
  .track { --stop: 1.15rem; margin-inline: -.75rem; font-size: min(.75rem, 3.1vw) }
  small { font-size: 1em }
}
