section { --gap: 0.5rem; outline: 0 }
section :global(.multi-select) { background: var(--sheet) }
section :global(.chip) { background: var(--ours-marker); color: var(--ours); font-family: var(--code) }

.offer { display: flex; align-items: center; justify-content: start; gap: 0.5rem; width: 100%; padding: 0.3rem 0.5rem; text-align: start; white-space: normal }
.offer:hover { background: var(--ours-marker) }
