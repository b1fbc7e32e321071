/* The three fields read as a phrase, such as "30 days after applying". */
.timing { display: flex; flex-wrap: wrap; gap: 1rem }
.timing > :global(div) { flex: 1 1 7.5rem; min-width: 0 }
.timing > .milestone { flex: 2 1 12rem }
