figure { display: grid; margin: 0 }
figure > * { margin-block: 0 }
figure > p { padding-block: .5rem; color: var(--muted-foreground) }
strong { color: var(--foreground) }

figure > svg { width: 100%; height: 130px; overflow: visible }
polygon { fill: var(--stage); opacity: .14 }
line { stroke: var(--foreground); stroke-width: 1.25; opacity: .45 }
circle { fill: var(--foreground); stroke: var(--card); stroke-width: 1.5 }
g:hover > line { stroke-width: 2.5; opacity: 1 }

.yours { position: relative }
.pin { position: absolute; bottom: -.5rem; width: .9rem; height: .9rem; border-radius: 50%; background: var(--here); outline: 2px solid var(--card); translate: -50% 0 }
