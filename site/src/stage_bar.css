.stage-bar { display: flex; height: 1.6rem; overflow: hidden; white-space: nowrap }
.stage-bar > div { container-type: inline-size; display: grid; flex: none; place-items: center; background: var(--stage); box-shadow: inset -1px 0 var(--card); color: var(--card); font-size: .8rem; font-weight: 600 }
.stage-bar > .planned { background: color-mix(in srgb, var(--stage) 28%, var(--card)); color: var(--foreground); font-weight: 400 }

/* A number that was cut off would read as a smaller one. */
@container (width < 1.5rem) { .stage-bar span { display: none } }
@container (width < 3.5rem) { .cut > :last-child > span { display: none } }

/* A bar that's cut has a torn edge. */
.cut { position: relative }
.cut::after { content: ""; position: absolute; inset: 0 0 0 auto; width: .5rem; background: var(--card); clip-path: polygon(100% 0, 0 17%, 100% 33%, 0 50%, 100% 67%, 0 83%, 100% 100%) }
.total { max-width: none; margin: .2rem 0 0; color: var(--muted-foreground); font-size: .85rem; text-align: end }

.legend { display: flex; flex-wrap: wrap; gap: .25rem 1rem; margin: 0; padding: 0; color: var(--muted-foreground); font-size: .85rem; list-style: none }
.legend > li { display: flex; align-items: center; gap: .35rem; margin: 0 }
.legend > li:not(.plain)::before { content: ""; width: .7rem; height: .7rem; border-radius: 2px; background: var(--stage) }
