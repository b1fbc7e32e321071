.today-tasks { --gap: 1rem 2rem; --column-width: 22rem; align-items: start }
.more { padding-top: .6rem; border-top: 1px solid var(--border) }
