.help { width: min(46rem, 100vw - 2rem); max-width: none }
.columns { --column-width: 17rem }
