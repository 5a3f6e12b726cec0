.pairs { display: grid; grid-template-columns: 1fr 1fr; gap: 0.5rem 0.75rem }

input, textarea { width: 100%; min-width: 0 }
textarea { min-height: 2.4rem }
small { display: block }
