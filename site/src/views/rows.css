.frame, .fold, .gap, .emitted { display: flex; gap: 0.75rem; margin: 0; padding: 0.25rem 1rem 0.25rem 0 }

.gutter { display: flex; flex: none; justify-content: end; min-width: 2.75rem; color: var(--muted-foreground); user-select: none }

.call { display: flex; flex: 1; flex-wrap: wrap; align-items: baseline; gap: 0 0.75rem; min-width: 0 }
.package, .place, .source { color: var(--muted-foreground) }
.place { margin-left: auto }
.source { flex-basis: 100%; padding-left: 0.75rem; border-left: 2px solid var(--border) }

.gap {
  align-items: center;
  padding-block: 0.5rem;
  background: repeating-linear-gradient(-45deg, var(--desk) 0 6px, transparent 6px 12px);
  font-size: 0.8125rem;
  overflow-wrap: anywhere;
}

.emitted { align-items: center; padding-block: 0.5rem; background: var(--desk); font-size: 0.8125rem; font-weight: 600; overflow-wrap: anywhere }

.fold { align-items: center; width: 100%; min-height: 2rem; border-radius: 0; font-size: 0.8125rem; text-align: start; white-space: nowrap; outline-offset: -2px }
.fold:hover .names { text-decoration: underline }
.fold[aria-expanded="true"] .gutter :global(svg) { rotate: 90deg }
.names { flex: 1; min-width: 0; overflow: hidden; text-overflow: ellipsis }

.tuck { color: var(--muted-foreground) }
.size { font-weight: 600 }

/* The row stays in reach, so that a thousand frames can be folded again from anywhere among them. */
.cycle > .fold { position: sticky; top: 0; z-index: 1; min-height: 2.5rem; background: var(--cycle-wash); color: var(--cycle) }
.cycle .gutter { color: var(--cycle) }
.turns { display: flex; align-items: baseline; gap: 0 0.75rem }
.varies { font-size: 0.75rem; font-weight: 400 }

.ours { box-shadow: inset 3px 0 var(--ours-edge) }
.frame.ours { background: var(--ours-wash) }
.frame.nearest, .fold.nearest { padding-block: 0.5rem; background: var(--ours-marker) }
.nearest .name { font-weight: 700 }
.nearest :is(.package, .place, .gutter, .source) { color: var(--ours); font-weight: 400 }
.pointer { padding: 0 0.5rem; border-radius: 1rem; background: var(--ours); color: var(--sheet); font: 700 0.75rem / 1.6 var(--font-sans) }
#nearest-frame { scroll-margin-top: 35vh; outline-offset: -2px }

@media (width < 40rem) {
  .gutter { min-width: 1.75rem }
  .place { flex-basis: 100% }
  .fold small { display: none }
  .turns { flex-direction: column }
}
