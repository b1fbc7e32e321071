.byline { display: flex; flex-wrap: wrap; align-items: center; gap: .25rem .6rem; margin-bottom: .25rem }
.byline > div { display: grid; flex: 1 1 15rem; line-height: 1.3 }
.byline a { color: inherit; text-decoration: none }
.byline a:hover { text-decoration: underline }
.byline small { color: var(--muted-foreground) }

.meter { width: 3.5rem; height: .35rem; overflow: hidden; border-radius: 1rem; background: color-mix(in srgb, var(--stage) 22%, transparent) }
.meter > span { display: block; min-width: .35rem; height: 100%; background: var(--stage) }

.dated { display: grid; gap: .35rem }
.when { display: flex; align-items: center; gap: .5rem; margin: 0; color: var(--muted-foreground); font-size: .875rem }
.when::before { content: ""; flex: none; width: .55rem; height: .55rem; border-radius: 50%; background: var(--stage) }

.position { margin-inline-end: auto }
