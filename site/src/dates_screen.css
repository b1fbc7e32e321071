form { max-width: none }
.columns { align-items: start }

.milestone {
  display: flex;
  flex-wrap: wrap;
  align-items: start;
  gap: .25rem 1.25rem;
  padding-inline-start: 1rem;
  border-inline-start: 4px dotted var(--stage);
}
.milestone.reached { border-inline-start-style: solid }
.milestone > :global(div) { flex: 1 1 9rem }
.milestone > label { margin-top: 2.1rem }
