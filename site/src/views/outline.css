nav { --gap: 0.5rem }

ol { display: block; width: 100%; margin: 0; padding: 0; list-style: none }
li { position: relative; margin: 0; padding-left: 1.125rem }

/* Each error is a dot, with a line down to the next. */
li::before, li:not(:last-child)::after { content: ""; position: absolute }
li::before { top: 0.65rem; left: 0.0625rem; width: 0.75rem; height: 0.75rem; border: 2px solid var(--muted-foreground); border-radius: 50% }
li::after { top: 1.4rem; bottom: -0.65rem; left: 0.375rem; border-left: 2px solid var(--border) }
li:first-child::before { border-color: var(--failure); background: var(--failure) }

li.unknown { padding: 0.375rem 0 0.625rem 1.625rem; color: var(--failure) }
li.unknown::before { border-style: dotted; background: none }

button { display: block; width: 100%; padding: 0.375rem 0.5rem; color: var(--foreground); text-align: start }
button:hover { background: var(--sheet) }
strong, small { display: block; overflow: hidden; text-overflow: ellipsis; white-space: nowrap }
