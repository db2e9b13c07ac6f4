main { display: grid; grid-template-columns: minmax(0, 1fr); gap: 1.5rem 2rem; align-items: start }

.findings { display: grid; grid-column: 1 / -1; grid-template-columns: repeat(auto-fit, minmax(min(22rem, 100%), 1fr)); gap: 1rem }

aside { display: grid; grid-template-columns: minmax(0, 1fr); gap: 1.75rem; padding: 0.75rem 0.25rem }

@media (width >= 60rem) {
  main { grid-template-columns: 19rem minmax(0, 1fr) }
  .tools > small { text-align: end }
  aside { position: sticky; top: 0; max-height: 100dvh; overflow-y: auto }
}

#details { outline: 0; --code-max-height: calc(100dvh - 9rem) }
#details :global([role="tabpanel"]) { margin: 0; padding: 0 }

.tools { display: flex; flex-wrap: wrap; align-items: center; gap: 0.5rem 1.25rem; margin-bottom: 0.875rem }
.tools > small { flex: 1 1 auto }
