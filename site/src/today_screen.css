.where { padding: clamp(1rem, 3vw, 1.75rem) }
.where hgroup { flex: 1 1 18rem }

.columns { --gap: 2rem; --column-width: 22rem; align-items: start; margin-top: 1.75rem }
.stack { --gap: 1rem }

.dated { display: grid; gap: .35rem }
.when { display: flex; align-items: center; gap: .5rem; margin: 0; color: var(--muted-foreground); font-size: .875rem }
.when::before { content: ""; flex: none; width: .55rem; height: .55rem; border-radius: 50%; background: var(--stage) }
.more { max-width: none; text-align: center }
