label { align-items: start }
label > input { margin-top: .2rem }
.todo p { padding-inline-start: 1.55rem }
.is-done .task { color: var(--muted-foreground); text-decoration: line-through }
