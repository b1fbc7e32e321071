.welcome {
  display: grid;
  grid-template-columns: minmax(0, 1fr) 24rem;
  gap: 2.5rem 5rem;
  align-items: center;
  align-content: center;
  max-width: 68rem;
  min-height: 100dvh;
  margin-inline: auto;
  padding: 2rem 1.25rem;
}
@media (width < 56rem) { .welcome { grid-template-columns: minmax(0, 1fr) } }

.name { display: flex; align-items: center; gap: .5rem; color: var(--primary-text); font-weight: 600 }
h1 { font-size: clamp(2rem, 5vw, 3.25rem); line-height: 1.1 }
.lede { color: var(--muted-foreground); font-size: 1.125rem }

svg[role=img] { max-width: 34rem; margin-top: 1rem }
polygon { fill: var(--stage); opacity: .16 }
path { stroke: var(--stage); stroke-width: 7 }
line { stroke: var(--here); stroke-width: 2; stroke-dasharray: 4 4 }
circle { fill: var(--here); stroke: var(--background); stroke-width: 2 }
text { fill: var(--muted-foreground); font-size: 14px; text-anchor: middle }
text.here { fill: var(--here); font-weight: 600 }
