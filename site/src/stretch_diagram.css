figure { display: grid; margin: 1rem 0 2rem }
figure > * { margin-block: 0 }
figure > p { padding-block: .5rem; color: var(--muted-foreground) }
strong { color: var(--foreground) }

figure > svg { width: 100%; height: 130px; overflow: visible }
polygon { fill: var(--stage); opacity: .14 }
line { stroke: var(--foreground); stroke-width: 1.25; opacity: .45 }
circle { fill: var(--foreground); stroke: var(--card); stroke-width: 1.5 }
g:hover > line { stroke-width: 2.5; opacity: 1 }

.yours { position: relative; margin-bottom: 1.1rem }
.pin { position: absolute; top: 100%; display: grid; justify-items: center; color: var(--here); font-size: .8rem; font-weight: 600; line-height: 1.2; white-space: nowrap; translate: -50% 0 }
.pin::before { content: ""; border: .4rem solid transparent; border-top: 0; border-bottom: .5rem solid }
