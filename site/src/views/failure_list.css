main { display: grid; grid-template-columns: minmax(0, 1fr); gap: 1rem 2rem; align-items: start }

header { display: flex; flex-wrap: wrap; align-items: center; justify-content: space-between; gap: 0.5rem 1rem }
h2 { margin: 0; font-size: 1.375rem; letter-spacing: -0.015em }

.panel { padding: 0.25rem 1rem }
.panel :global(tr):not(:hover) { --row-background: var(--sheet) }
.panel :global(th) { background: var(--sheet) }
.panel :global(th):nth-child(2) { width: 28% }
.panel :global(td) { vertical-align: baseline; overflow-wrap: anywhere }

/* On a phone each row is a card, whose error needs no label and takes the whole width. */
.panel :global(td):has(.error), .panel :global(th):nth-child(2) { padding-inline-start: 0 }
.panel :global(td):has(.error)::before { display: none }

.count, .times { font-variant-numeric: tabular-nums }
.times span { white-space: nowrap }

.error { display: flex; flex-wrap: wrap; align-items: baseline; gap: 0.125rem 0.5rem; padding-block: 0.25rem }
.error button { max-width: 100%; font-weight: 700; text-align: start; white-space: normal; overflow-wrap: anywhere }
.error button::after { inset-inline: -0.375rem }
.error small, .words, .outermost { flex-basis: 100% }
.words, .outermost { display: -webkit-box; margin: 0; overflow: hidden; -webkit-box-orient: vertical }
.words { -webkit-line-clamp: 3; white-space: pre-wrap }
.outermost { -webkit-line-clamp: 2; font-size: 0.8125rem }

.frame { display: grid }
.frame strong { color: var(--ours) }
.thrown { margin-top: 0.25rem; font-size: 0.8125rem }

/* It lies over the row's link, so that it can be scrolled. */
.boxed { position: relative; z-index: 1; max-height: 7.5rem; overflow-y: auto }
