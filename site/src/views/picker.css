.picker { display: flex; flex-wrap: wrap; align-items: center; gap: 0.5rem; margin-bottom: 1rem }
label { margin-inline: 0.5rem; font-weight: 600 }
select { flex: 1 1 14rem; width: 0; min-width: 0; max-width: none; background-color: var(--sheet); text-overflow: ellipsis }

.seen { display: flex; flex-basis: 100%; flex-wrap: wrap; gap: 0.25rem 1.25rem; margin: 0; overflow-wrap: anywhere }
.seen:not(:has(span)) { display: none }
.seen span { display: flex; align-items: center; gap: 0.4rem }
