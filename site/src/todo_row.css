label { align-items: start }
label > input { margin-top: .2rem }
.todo p { padding-inline-start: 1.55rem }
.is-done .task { color: var(--muted-foreground); text-decoration: line-through }
.unavailable { color: var(--muted-foreground); font-style: italic; font-weight: 400 }

.todo .note { margin: .35rem 0 0; margin-inline-start: 1.55rem; justify-items: start }
.todo .note > p { padding: 0; color: inherit }
.offer > button { height: auto; min-height: 2rem; white-space: normal }
