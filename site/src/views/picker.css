.picker { display: flex; flex-wrap: wrap; align-items: center; gap: 0.5rem; margin-bottom: 1rem }
label { margin-right: 0.5rem; font-weight: 600 }
select { flex: 1 1 14rem; width: 0; min-width: 0; max-width: none; background-color: var(--sheet); text-overflow: ellipsis }
