.where { padding: clamp(1rem, 3vw, 1.75rem) }
.where hgroup { flex: 1 1 18rem }

.columns { --gap: 2rem; --column-width: 22rem; align-items: start; margin-top: 1.75rem }
.stack { --gap: 1rem }

.more { max-width: none; text-align: center }
