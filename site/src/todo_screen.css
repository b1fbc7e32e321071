.columns { --gap: 1rem 2rem; --column-width: 22rem; align-items: start }
.stack { --gap: 1rem }
.columns > .stack:only-child { max-width: 46rem }
