.deadline { display: grid; grid-template-columns: auto minmax(0, 1fr); gap: .6rem; padding: .75rem; border-radius: var(--radius); background: var(--muted) }
.deadline > :global(svg) { margin-top: .2rem; color: var(--primary-text) }
.deadline p { margin: 0 }
.terms { color: var(--muted-foreground); font-size: .875rem }
