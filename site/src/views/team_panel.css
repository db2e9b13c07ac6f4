section { --gap: 0.5rem; outline: 0 }
section :global(.multi-select) { background: var(--sheet) }
section :global(.chip) { background: var(--ours-marker); color: var(--ours); font-family: var(--code) }

.offer { display: flex; align-items: center; justify-content: start; gap: 0.5rem; width: 100%; padding: 0.3rem 0.5rem; text-align: start; white-space: normal }
.offer:hover { background: var(--ours-marker) }

/* Above the list of failures, it takes as few lines as it can. */
.strip { display: flex; flex-flow: row wrap; align-items: center; gap: 0.5rem 1rem }
.strip > :global(*):has(:global(input)) { flex: 0 1 24rem }
.strip .offers { display: flex; flex-wrap: wrap }
.strip .offer { width: auto; max-width: 100% }
.strip > small { display: none }
