article { overflow: clip; scroll-margin-top: 1rem }

header { display: grid; gap: 0.25rem; padding: 0.875rem 1rem; border-bottom: 1px solid var(--border) }
.title { display: flex; flex-wrap: wrap; align-items: baseline; gap: 0.25rem 0.75rem }
h3 { margin: 0; font-size: 1.0625rem; overflow-wrap: anywhere }
.count { margin-left: auto }
.line { font-size: 0.8125rem }

.connector { display: flex; align-items: center; gap: 0.5rem; margin: 0; padding: 0.75rem 1rem; color: var(--muted-foreground) }
.asides { margin: 2rem 0 0.75rem }

.restored { border-top: 1px dashed var(--restored); background: var(--restored-wash) }
h4 { display: flex; align-items: center; gap: 0.5rem; margin: 0; padding: 0.5rem 1rem; color: var(--restored); font-size: 0.8125rem; overflow-wrap: anywhere }
