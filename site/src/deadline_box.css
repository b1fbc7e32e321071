.deadline { display: grid; grid-template-columns: auto minmax(0, 1fr); gap: .6rem; padding: .75rem; border-radius: var(--radius); background: var(--muted) }
.deadline > :global(svg) { margin-top: .2rem; color: var(--primary-text) }
.deadline p { margin: 0 }
.terms { color: var(--muted-foreground); font-size: .875rem }
.lines { display: grid; gap: .4rem }
.yours { display: flex; flex-wrap: wrap; align-items: center; justify-content: space-between; gap: .4rem .75rem; min-height: 2rem }
.due { font-weight: 600 }
