.filters { --gap: .5rem 1rem }
.filters > input { flex: 0 1 20rem }
.filters > select { width: auto }

.stage-tabs > :global([role=tab]) { flex: 1 0 auto; height: auto; padding-block: .5rem }
.stage-tab { display: grid; width: 100%; padding-top: .5rem; border-top: 4px solid var(--stage); text-align: start }
.stage-tab small { color: var(--muted-foreground); font-weight: 400 }
.stage-tab b { color: var(--here) }

/* A line runs down the rail, with the reader's dates on one side and the entries on the other. */
.rail { --dates: 6.5rem; --line: calc(var(--dates) + 1.25rem); position: relative; display: grid; gap: 1.25rem; max-width: 58rem; margin: 0; padding: 0; list-style: none }
.rail::before { content: ""; position: absolute; inset-block: .8rem; inset-inline-start: calc(var(--line) - 1px); width: 2px; background: var(--stage); opacity: .45 }
.rail > li { --dot: .6rem; --top: 2.1rem; position: relative; display: grid; grid-template-columns: var(--dates) minmax(0, 1fr); gap: .25rem 2.75rem; margin: 0 }
.rail > li::before { content: ""; position: absolute; top: calc(var(--top) - var(--dot) / 2); inset-inline-start: calc(var(--line) - var(--dot) / 2); width: var(--dot); height: var(--dot); border-radius: 50%; background: var(--stage); outline: 3px solid var(--background) }
.date { margin-top: calc(var(--top) - .8rem); color: var(--muted-foreground); line-height: 1.6rem; text-align: end }

.rail > .milestone, .rail > .today { --dot: 1rem; --top: .8rem }
.rail > .milestone::before { border-radius: 3px; rotate: 45deg }
h2 { display: flex; flex-wrap: wrap; align-items: center; gap: .6rem; margin: 0; font-size: 1.25rem; line-height: 1.6rem }
h2 > .badge { font-family: var(--font-sans) }
.today, .today .date { color: var(--here); font-weight: 600; line-height: 1.6rem }
.today { scroll-margin-block: 40vh }
.rail > .today::before { background: var(--here) }
.rail > .gap::before { content: none }
.gap > p { grid-column: -2 }

/* Every stage stays in sight, so that nobody has to guess that the row scrolls. */
@media (width < 60rem) {
  .stage-tabs { display: grid; grid-template-columns: repeat(4, minmax(0, 1fr)); gap: 0 .5rem }
  .stage-tabs > :global([role=tab]) { align-items: start; white-space: normal }
  .stage-tab, .stage-tab small { font-size: .8rem; line-height: 1.25 }
}

@media (width < 40rem) {
  .filters > input { flex-grow: 1 }
  .rail { --line: .5rem }
  .rail > li { --top: .8rem; grid-template-columns: minmax(0, 1fr); padding-inline-start: 1.6rem }
  .date { text-align: start }
}
