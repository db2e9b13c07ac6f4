.finding { display: flex; flex-direction: column; gap: 0.5rem; min-width: 0; padding: 1.125rem 1.25rem }
.finding > small { margin-top: auto; padding-top: 0.25rem }

.answer { font-size: 1.375rem; font-weight: 700; line-height: 1.25; letter-spacing: -0.015em; overflow-wrap: anywhere }

#cause:not(.doubtful) .eyebrow { color: var(--failure) }
.doubtful { border: 1px dashed var(--muted-foreground) }

.doubts { padding: 0.625rem 0.875rem; border-radius: 0.5rem; background: color-mix(in srgb, var(--failure) 9%, transparent) }
.doubts strong { color: var(--failure) }
.doubts ul { margin: 0.25rem 0 0; padding-left: 1.1rem }

#nearest { outline: 0 }
.found { border-color: var(--ours-edge); background: var(--ours-wash) }
.found .eyebrow { color: var(--ours) }

.foot { display: flex; flex-wrap: wrap; align-items: end; gap: 0.5rem 1rem; margin-top: auto }
.foot small { flex: 1 1 14rem; overflow-wrap: anywhere }
.foot button { max-width: 100%; height: auto; white-space: normal; overflow-wrap: anywhere }
