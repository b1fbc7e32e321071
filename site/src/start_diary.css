.start-diary { width: 100%; max-width: 34rem; margin: 6vh auto 0; padding: 2rem }
.start-diary > :global(svg) { width: 2.5rem; height: 2.5rem; color: var(--primary-text) }
