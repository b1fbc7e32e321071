.paces { display: grid; grid-template-columns: repeat(auto-fit, minmax(9.5rem, 1fr)); gap: 1.25rem; margin-block: 1.5rem }
.paces > div { display: block; padding-top: .6rem; border-top: 4px solid var(--stage) }
.paces dd { margin: 0; color: var(--muted-foreground); font-size: .85rem }
.paces dd.figure { color: var(--foreground); font-family: var(--font-heading); font-size: 1.75rem; font-weight: 600 }

.moves { margin: 0; padding: 0; list-style: none }
.moves > li { display: grid; grid-template-columns: 18rem minmax(0, 1fr); align-items: center; gap: .5rem 1rem; margin: 0; padding-block: .75rem; border-top: 1px solid var(--border) }
@media (width < 48rem) { .moves > li { grid-template-columns: minmax(0, 1fr) } }

.who { display: flex; align-items: center; gap: .6rem }
.who > div { display: grid; line-height: 1.3 }
.who small { color: var(--muted-foreground) }
.own::before { content: ""; width: .9rem; height: .9rem; margin-inline: .675rem; border-radius: 50%; background: var(--here) }
