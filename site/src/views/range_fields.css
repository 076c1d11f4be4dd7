.range { display: grid; grid-template-columns: 1fr 1fr; gap: 0.25rem 0.75rem }

label { display: flex; align-items: center; gap: 0.5rem; font-size: 0.85rem; white-space: nowrap }

input { width: 100%; min-width: 0; font-variant-numeric: tabular-nums }

p { grid-column: 1 / -1; order: 1; margin: 0; font-size: 0.85rem }
